# Notes

## Open questions
- **How is the farm reached?** SPEC.md names no farm and no protocol. The team supplies a program
  that makes one run on one phone, so any farm can be used through a short script.
- **Which count do unreachable pairs go in?** SPEC.md reports them, but has only four counts. A pair
  that the restrictions rule out is forbidden. One that needs a phone that has gone is untested, and
  its line in the report says that it's unreachable.
- **What is a pair that was in both a passing and a failed run?** Covered. The failure is still
  reported, and still decides the exit code.

## Rules that must always hold
1. A pair counts as covered only by a completed, passing run that contained both choices.
2. A forbidden combination is never sent to a phone.
3. The covered, failing, untested and forbidden counts add up exactly to the number of pairs.
4. A pair is called forbidden only if no allowed combination contains it.
5. A lost run loses no pair: it's tested later, as long as a phone that can test it is left.
6. A phone gets one run at a time, and none once it has gone.
7. Choices are never blamed for a failure if a passing run contained them all.
