# Notes

## Open questions
- How little sky still counts as "showing the sky" in rule 12? It takes six or more of its stars to
  tell a reflection from a mirrored picture with a few false dots. So where the sky is under a tenth
  of the frame, the reflection can be solved as if it were alone. README.md has the rate.

## Rules that must always hold
1. I'm told of a match only when enough stars beyond the first triangle also line up.
2. No catalog star is paired with two of my picture's stars, nor one of mine with two of the
   catalog's. That holds across a picture's `star`, `label` and `which` lines.
3. A wrong hint can delay my search, but never removes a region from it. I'm told "unsolved" only
   after every region has been tried.
4. A hint takes effect at once, even on a search that's under way. One that has arrived is acted on
   before my search goes on, within the 1024 lines that are given below.
5. While I stay connected, each picture that the server accepts gets exactly one answer, under its
   own name, whatever else I or anyone else sends.
6. The center, scale and rotation that I'm given are where my telescope really pointed, also when
   I've cropped my picture or my pixels aren't square.
7. What I'm told about a name comes from the latest picture that was accepted under it on my
   connection, and never from another.
8. No question changes a search, or the answer to a later question.
9. A star of mine is never called unknown just because the catalog's is faint.
10. No line pairs my star with a catalog star whose sure position is beyond the tolerance from it.
11. Neither a cluster nor false dots make a wrong position sure.
12. If my picture shows both the sky and a fainter reflection, I get the sky's pose or "unsolved",
    whatever the hints. README.md says how much sky that takes.

## Other rules
- A match takes five stars beyond the first triangle, and odds of a trillion to one against an
  accident. That's more stars where they're crowded or many are missing. So a picture that shows fewer
  than eight catalog stars is never solved, and a small cluster in an empty frame needs about a dozen.
- A star lines up if it's within a 400th of the picture's diagonal, or 1.5 pixels if that's more. The
  answer treats the picture as flat, so only the part that's that true gets `star` lines. A pair
  also has to line up once the picture's warp is allowed for, or it gets no line and isn't one of the
  eight. Where its position isn't sure, it's enough that some warp which the stars suggest lines it up.
- A pose is given only if the picture's stars put the center within that distance, the scale within 2%
  and the rotation within 1.15 degrees (more, in a picture under 600 pixels from corner to corner).
  Otherwise the picture is unsolved, even if its stars could be named. That's an estimate, which
  allows for noise, a few stray stars, and a lens that distorts evenly around the picture's center.
  Where the stars show signs of them, it also allows for pixels that aren't square, a tilted sensor
  and a crop that's off center. README.md says how often it's wrong.
- A warped picture has a range of scales, and the one that's given is that of the stars that line up.
  In the corner of a wide frame, it can be 4% from the scale at the picture's center.
- Many pictures that are both warped and partly hidden are unsolved. So are most corners of frames
  that are 50 degrees wide or more. A lone cluster near a corner is often unsolved until the picture
  is cropped around it.
- A picture whose pixels are over 5% from square may be unsolved.
- If a knocked tripod doubles every star, I may get either copy's pose.
- The rotation is from north at the center that's given. Near a pole, north at the true center can be
  quite another way.
- Stars in a row that would line up in a mirror too don't settle a pose. It takes a few off the row.
- A picture that shows less than about a fifth of its frame (more, if it has few stars) is usually
  unsolved, until it's cropped. So is a strip like 4000 by 100 pixels, or a thumbnail like 64 by 64.
- A search leaves out a star within twice that distance of a brighter one, in the picture and the
  catalog. Labels include both.
- A search uses only a picture's 100 brightest stars, so only they can get `star` lines. Questions use
  its first 1000.
- A picture whose corners are over 30 degrees from its center isn't a flat patch, and is unsolved. So
  is one whose stars all lie within about a 25th of its diagonal, until it's cropped.
- Regions are about 10 degrees square. Without a hint, they're tried from north to south.
- A hint moves the region that holds it, and then those whose centers are within 15 degrees, nearest
  first. The latest hint goes first. It doesn't interrupt the region that's being searched.
- A connection's searches take turns, a region each, so answers can come in any order.
- Lines that have arrived, questions included, are answered in order before the next turn, and nothing
  comes between the lines of one reply. But after 1024 in a row, each search has a turn, even if a hint
  is among the lines that are still waiting. The count starts again whenever no search is under way.
- A picture's name has up to 255 bytes, with no space or ASCII control character. It's private to its
  connection, and free again once it's answered.
- A connection keeps its 256 most recently solved pictures until it ends. Asking about one doesn't keep
  it longer, and they take no room from searches. One goes when a new `solve` with its name is
  accepted, and stays if that's refused.
- Positions follow the picture's own stars, so they may differ from `solved`. The four questions
  agree, apart from rounding. `sure=yes` says that a position is true to within the distance at which
  a star lines up, which is called the tolerance.
- Being sure allows for a lens, a stretch, a tilt and a crop, even in a picture that shows none. A
  lone star far from the rest could be a stray, so it doesn't make a position sure, not even its own.
  Nor do stars that line up where most of the catalog's around them don't, or in a knot so thick that
  anything would.
  Whether a place is `outside` is a best estimate too.
- A place is in the picture if its pixel is, once that's rounded to one decimal, edges included.
- The pairs of the `star` lines stand in the labels. Each other catalog star in the picture, brightest
  first, takes the nearest of my first 1000 stars that's within the tolerance of its position as
  written and still free, the lower number on a tie. It does so whether or not that position is sure.
  A smaller COUNT gives the first of the same labels. A star with a `star` line keeps its spot even if
  its position is just outside the picture, and so has no label. No other star outside the picture
  takes a spot.
- `which` gives the same pairs as the labels, and goes on in the same way through every catalog star
  in the picture, past the 1000 that can have labels. Equally bright stars go in the catalog's order.
- A catalog star goes to just one of mine, even if I list it twice or a brighter dot lies on it. The
  other is `unknown`, unless another catalog star that lines up with it is still free.
- 1000 `which` questions take under 10 seconds on a connection with no search under way.
- A picture's sides are whole numbers from 1 to 1,000,000. A star outside it gets it refused.
- There are no accounts and no quotas. Anyone who can reach the port may search, so a few clients can
  hold every connection, or slow the rest with hard pictures.
- The server takes as many connections as its memory allows, at about 70 MB each, and says `bye` to
  the next.
- A line that isn't a command, or is over 256 KB, closes the connection.
- A client that closes its sending side still gets its answers. A last line with no newline is
  dropped, since it may have been cut short.
- A client is disconnected after a minute of silence with no search under way, a minute's pause in
  the middle of a line, or a minute of not reading.
- Nothing is saved. A shutdown drops the searches under way and the kept pictures, and clients have to
  send them again.
- The server doesn't start if the catalog is empty, or has a bad number, a place that's off the sky,
  or a name that's blank, repeated or holds a control character. Other columns are ignored.
