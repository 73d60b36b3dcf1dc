# Notes

## Open questions about the spec
- **May a leg that's in no net touch anything?** The groups have to match "exactly", so no. Each
  such leg is a required group of its own, and has to be cut off even from other unused legs.
- **Where can a strip be cut?** "No leg sits on a cut" suggests cuts at holes, as a drill makes
  them, and that's the only kind. So two legs side by side on a strip can't be cut apart.
- **What does "prints" mean?** Here it's a sheet of plain text. It isn't drawn to scale.

## Rules that must always hold
1. No hole holds two legs. The end of a jumper counts as a leg.
2. No leg sits on a cut.
3. My board is called finished only when every part is on it, and its connected groups match the
   required ones exactly.
4. The soldering view is an exact mirror of the top.
5. An accidental join is traced through copper and jumpers that really cause it.
6. Taking the suggested cuts never spoils a connection that was already right.
7. I never lose my layout: a refused move changes nothing, and a file that I can't load is left alone.
