# Notes

## Open questions
- **Which scale is a pair's old depth on?** We take it to be the original measurement, and not the
  depth that a picture is filed at now. So each table of pairs replaces the one before it.
- **What happens above the first pair and below the last?** There's nothing to interpolate between,
  so a sample there is shifted by as much as the nearest pair is.
- **Which scale is a picture on that's added after a correction?** Its name can't say, so it's
  refused until `--add-new` confirms that the name holds the original measurement.

## Rules that must always hold
1. No picture is ever lost or overwritten: not when its new name is still held by another, not when
   two land on one depth, and not when the power fails halfway.
2. Corrections never pile up. A picture's depth comes from its original measurement and the latest
   pairs alone.
3. Samples keep their order from top to bottom, and a correction that would reverse it is refused.
4. A corrected depth is the nearest whole millimeter on the line between the pairs around it.
5. Every picture ends up in the folder of the layer that its corrected depth is in.
6. I'm told of every sample that changed layers, and of no other.
7. A correction that's refused, or only tried out, changes nothing.
