// Follows an order's branching background tasks in one checksum word, and notices when they've all
// finished, whatever order their reports arrive in.
//
// A Tracker starts an order and returns its first Task. A Task may spawn more. Workers finish
// tasks, and merge their reports into Batches. The Tracker applies those, and returns the orders
// that they complete. It also says which orders have timed out, can be given a new capacity, and
// can be saved and restored.

pub module

must only panic explicitly
must terminate

import ./core/directory
import ./core/refusals
import ./core/task
import ./core/tracker
import ./core/window
import ./core/worker

pub type Tracker = tracker.Tracker
pub type Task = task.Task
pub type Worker = worker.Worker
pub type Batch = worker.Batch

pub type Capacity = directory.Capacity
pub type KnownWorker = tracker.KnownWorker
pub type OrderId = task.OrderId
pub type RunNumber = task.RunNumber
pub type Sequence = window.Sequence
pub type TrackerId = task.TrackerId
pub type WorkerId = worker.WorkerId

pub type BatchRefusal = refusals.BatchRefusal
pub type CapacityRefusal = refusals.CapacityRefusal
pub type ForeignTask = worker.ForeignTask
pub type RestoreRefusal = refusals.RestoreRefusal
pub type StartRefusal = refusals.StartRefusal
