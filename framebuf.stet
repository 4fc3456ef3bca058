// Finds picture buffer layouts that every stage of a video pipeline accepts, with as few copies as
// their demands allow.

pub module

import ./format
import ./layout
import ./plan
import ./stage

pub type Format = format.Format
pub type Family = format.Family
pub type Sampling = format.Sampling
pub type Sharing = format.Sharing
pub type Pixels = format.Pixels
pub type RowBytes = format.RowBytes

pub type Layout = layout.Layout
pub type Plane = layout.Plane
pub type Border = layout.Border
pub type Side = layout.Side
pub type Stride = layout.Stride

pub type Stage = stage.Stage
pub type Plan = plan.Plan
pub type Stretch = plan.Stretch
pub type Unusable = plan.Unusable
