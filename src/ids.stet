// Depots, trucks and instructions are each numbered from 0. Only a scenario knows their names.

pub type DepotId = distinct Int
pub type TruckId = distinct Int
pub type InstructionId = distinct Int
