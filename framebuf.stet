// Finds picture buffer layouts that every stage of a video pipeline accepts, with as few copies as
// their demands allow.

pub module

import ./format

pub type Sharing = format.Sharing

pub type Family = format.Family

pub type Format = format.Format
pub type Sampling = format.Sampling
