# uplink
A Stet package that lets a radio network's base station and nodes agree on who transmits in each
uplink slot, without sending a schedule. SPEC.md describes it, and NOTES.md lists its rules.
