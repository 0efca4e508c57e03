# driftbuffer

Keeps drifting hydrophone streams in step with one master clock. SPEC.md says what it's for.
