// Finds picture buffer layouts that every stage of a video pipeline accepts, with as few copies as
// their demands allow.

pub module
