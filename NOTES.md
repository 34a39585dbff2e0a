# Notes

## Open questions about the spec
- **When is a consumer "running"?** The user reports only a total, so a consumer counts as running
  once the settling time has passed since its wave.
- **May a less important consumer use room that a more important one is waiting for?** No, unless
  the important one wouldn't fit even after every surge had faded.
- **Is part of a wave ever undone?** No. Overload undoes whole waves.

## Rules that must always hold
1. A wave is released only if its predicted peak fits under the limit, on top of what's measured
   and of the surges that are still fading.
2. No consumer starts before its prerequisites are running, and none is left on without them.
3. Each consumer is in exactly one state, so nobody is started twice or forgotten.
4. Overload undoes the most recent wave first, and starts nothing.
5. If there's room for everyone, everyone comes back, the most important first.
6. A bad guess is corrected by the readings, and the same overload isn't repeated forever.
