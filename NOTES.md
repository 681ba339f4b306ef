# Notes

## Open questions
- **How big is an "area", and how much shorter is "shorter"?** The spec doesn't say. Here an area is
  one of the eight sections, and it's overcut as soon as one strand is a millimeter short.
- **What is the lifting angle measured from?** Schools differ. Here it's from natural fall: 0° hangs,
  90° is level with the floor and 180° is straight up. It isn't measured from the scalp.
- **Where do target styles come from?** The spec gives none, and no way to add one. They're built
  in, and a trainer should check them against the chain's own.

## Rules that must always hold
1. A cut never makes hair longer.
2. A cut touches only the section that I'm holding, and ends each strand where my line crosses it.
3. A strand is just as long lifted as hanging, and it goes around the skull, never through it.
4. A section with any hair shorter than the target is marked as overcut, and no other is.
5. I'm never told to cut an overcut section, and a suggested cut never overcuts anything.
6. My card lists the cuts that I made, in order, and repeating them gives the same haircut.
