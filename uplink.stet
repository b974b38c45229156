// Lets a radio network's base station and nodes agree on who transmits in each uplink slot, without
// sending a schedule.

pub module

must be proved
must not panic
must terminate

import ./follower
import ./notice
import ./placement
import ./rotation
import ./save
import ./schedule
import ./station

pub type AlreadyCovered = station.AlreadyCovered
pub type Assignment = schedule.Assignment
pub type Cancelled = station.Cancelled
pub type Follower = follower.Follower
pub type Frame = rotation.Frame
pub type FrameCount = rotation.FrameCount
pub type Heard = follower.Heard
pub type Invalid = notice.Invalid
pub type InvalidSave = save.InvalidSave
pub type Key = schedule.Key
pub type NodeId = placement.NodeId
pub type NothingBooked = station.NothingBooked
pub type OutOfFrames = station.OutOfFrames
pub type OutOfStep = follower.OutOfStep
pub type RosterError = schedule.RosterError
pub type Schedule = schedule.Schedule
pub type SlotCount = rotation.SlotCount
pub type Station = station.Station
pub type TooEarly = station.TooEarly
pub type TooLong = station.TooLong
pub type TooSoon = station.TooSoon
pub type UnknownFrame = follower.UnknownFrame
pub type Wait = station.Wait
