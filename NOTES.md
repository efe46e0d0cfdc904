# Notes

## Open questions
SPEC.md leaves these open. Each has the answer that the program gives today.
- **What is ground that nobody has surveyed?** There are only the four covers, so a new map is all
  of one of them: meadow, unless its maker chooses another.
- **What shape is the map?** It's a square whose side is a power of two, as a quadtree's is. Land of
  another shape takes a corner of a larger map.
- **Which cells does a polygon paint?** Those whose centers are inside it.
- **Do cells that only touch at a corner belong to one patch?** No. They have to share a side.

## Rules that must always hold
1. Painting changes every cell inside the polygon, and no other.
2. Four sibling squares with the same cover are always merged.
3. Areas are exact cell counts, and add up to the rectangle that was asked for, or the whole map.
4. A patch is all the cells that can be reached from the spot without leaving its cover.
5. A kill, a power cut or a full disk leaves a polygon complete or absent, and a polygon that was
   reported as painted stays painted.
6. No page is lost or used twice: each is in the tree or free, and free pages are used again.
7. A damaged page is reported, and never turned into a wrong answer.
