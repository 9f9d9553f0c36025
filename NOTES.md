# Notes

## Open questions about the spec
- **Are hours of sun counted from the hourly shadows alone?** One look an hour is too coarse for a test
  such as "two hours of sun". So the plans are hourly, but sun is counted minute by minute.
  `"step_minutes": 60` counts from the hourly shadows instead.
- **What form does the threshold take?** The officer may give a share of the garden, a share of its former
  sunny area, or both. With both, a garden has to fall below both. There is no default.
- **Is a garden flagged if it's below the threshold, but the extension takes nothing from it?** No: the
  complaint is about the extension. The table says "no area lost".
- **Can a proposal knock something down?** No. The spec has no "newly sunny" ground, so an extension only adds.

## Rules that must always hold
1. Ground that was already shaded is never counted as newly shaded.
2. Each of a garden's sample squares is sunny, already shaded or newly shaded, and the counts add up exactly.
3. A garden is flagged only against the threshold that I supplied, and never if the extension takes nothing from it.
4. A percentage in the table never disagrees with the flag beside it.
5. Shadows fall where the real sun would put them, at the time on the clock.
6. All the plans of a site have the same scale and position, and the scale that's printed on them is true.
7. A mistake in my site file is refused and named, and none of my files is ever overwritten.
