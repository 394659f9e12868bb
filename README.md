# firststop

Traces stoppages along a production line to the machine that started them. SPEC.md is the brief.
