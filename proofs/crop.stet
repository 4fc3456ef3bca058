// Why each pixel of a crop is the one that was asked for.

part of layout

proof fn is_same_pixel(
  whole: Layout,
  rect: Rect,
  crop: Layout,
  component: Component,
  x: Int,
  y: Int,
) {
  spec channel = whole.format.channel(component)
  spec sampling = whole.format.sampling_of(component)

  require allows_crop(whole, rect), crop.format == whole.format, x >= 0, y >= 0
  require whole.starts_at(crop.planes[channel.plane], channel.plane, rect)

  claim crop.at(component, x, y) == whole.at(component, rect.x + x, rect.y + y)

  // The crop starts on a whole sample, so its own samples line up with the picture's.
  prove (rect.y + y).floor_div(sampling.down)
    == rows_in_plane(whole.format, channel.plane, rect.y) + y.floor_div(sampling.down)
  prove (rect.x + x).floor_div(sampling.across) * channel.step
    == bytes_in_row(whole.format, channel.plane, rect.x)
      + x.floor_div(sampling.across) * channel.step
}
