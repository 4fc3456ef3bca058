# framebuf
A package that finds a picture buffer layout acceptable to a camera, an effects stage and a display, adding copies only where their demands conflict.
