// Lets a radio network's base station and nodes agree on who transmits in each uplink slot, without
// sending a schedule.

pub module

must be proved
