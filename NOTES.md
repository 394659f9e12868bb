# Notes

## Open questions about the spec
- **Is the "effect" of a fault a second, or a whole wait?** Here it's a second, since that's what the spec assigns. If a machine is already empty when its neighbor jams, the seconds before the jam stay unexplained, and those from the jam on go to the jam. Otherwise a log that's a second out would hide an hour's fault.
- **Where do speeds come from?** The spec lists none, but a capacity can't become a delay, nor a stop become lost output, without one. So the line's file has to give each machine's rate.
- **Who pays when two faults overlap?** The spec allows one fault for each second, so nothing is shared. A machine's own fault always keeps its seconds, and a wait goes to its neighbor's stops in the order they happened.

## Rules that must always hold
1. Every second that a machine stood still is counted exactly once, for one original fault or as unexplained. No second of running is counted.
2. Running empty is only blamed on something upstream, and backing up only on something downstream.
3. No second is blamed on a fault that started after it.
4. Blame never skips a machine or outlasts a conveyor: a wait is only blamed on a fault that had stopped the next machine along, at most the conveyor's delay earlier.
5. A wait isn't called unexplained while the neighbor has a stop that could explain it.
6. The ranking has every fault once, worst first, and with the unexplained stops it adds up to the time that the last machine stood still.
