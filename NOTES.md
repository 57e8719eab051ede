# Notes
README.md explains the words that are used here, and gives the rates of the rare misses of rules 6
and 11.

## Rules that must always hold
1. I'm told of a match only when enough stars beyond the first triangle also line up.
2. No catalog star is paired with two of my picture's stars, even if I list one twice, nor one of mine
   with two of the catalog's. That holds across a picture's `star`, `label` and `which` lines.
3. A wrong hint can delay my search, but never removes a region from it. I'm told "unsolved" only
   after every region has been tried.
4. A hint takes effect at once, even on a search that's under way. One that has arrived is acted on
   before my search tries another region, within the 1024 lines that are given below.
5. While I stay connected, each picture that the server accepts gets exactly one answer, under its
   own name, whatever else I or anyone else sends.
6. The center, scale and rotation that I'm given are where my telescope really pointed, also when
   I've cropped my picture or my pixels aren't square.
7. What I'm told about a name comes from the latest picture that was accepted under it on my
   connection, and never from another.
8. No question changes a search, or the answer to a later question.
9. A star of mine is never called unknown just because the catalog's is faint.
10. No line pairs my star with a catalog star whose sure position is beyond the tolerance from it.
11. Neither a cluster nor false dots make a wrong position sure.
12. If the sky fills at least a tenth of my picture, which also shows a fainter reflection, I get the
    sky's pose or "unsolved", whatever the hints.

## Other rules

### Pictures
- A picture's name has up to 255 bytes, with no space or ASCII control character. It's free again
  once it's answered.
- A picture's sides are whole numbers from 1 to 1,000,000. A star outside it gets it refused.
- A search leaves out a star within twice the tolerance of a brighter one that it uses, in the picture
  and in the catalog. It uses the 100 brightest of my stars that are left, wherever they come in my
  list, and only they can get `star` lines. Questions use my first 1000, and leave out no star for
  being near another.

### Which pictures are solved
- A match takes more than the usual eight stars where they're crowded or many are missing. A small
  cluster in an empty frame needs about a dozen.
- Only the part of a picture that lines up when it's treated as flat gets `star` lines. A pair also
  has to line up once the warp is allowed for, or it gets no line and isn't one of the eight. Where
  its position isn't sure, it's enough that some warp which the stars suggest lines it up.
- A pose is given only if the picture's stars put the center within the tolerance, the scale within 2%
  and the rotation within 1.15 degrees (more, in a picture under 600 pixels from corner to corner).
  Otherwise the picture is unsolved, even if its stars could be named. That's an estimate, which
  allows for noise, a few stray stars, and a lens that distorts evenly around the picture's center.
  Where the stars show signs of them, it also allows for pixels that aren't square, a tilted sensor
  and a crop that's off center.
- Stars in a row that would line up in a mirror too don't settle a pose. It takes a few off the row.
- A picture whose corners are over 30 degrees from its center isn't a flat patch, and is unsolved.
- Many pictures that are both warped and partly hidden are unsolved. So are most corners of frames
  that are 50 degrees wide or more, and a picture whose pixels are over 5% from square may be.
- Some pictures are unsolved until they're cropped around their stars. That's always so if the stars
  all lie within about a 25th of the diagonal, usually if they fill less than about a fifth of the
  frame (more, if they're few), and often if they're a lone cluster near a corner.
- A strip like 4000 by 100 pixels, or a thumbnail like 64 by 64, is usually unsolved.

### Poses
- A warped picture has a range of scales, and the one that's given is that of the stars that line up.
  In the corner of a wide frame, it can be 4% from the scale at the picture's center.
- The rotation is from north at the center that's given. Near a pole, north at the true center can be
  quite another way.
- If a knocked tripod doubles every star, I may get either copy's pose.

### Hints and turns
- Without a hint, regions are tried from north to south. A hint moves the region that holds it, and
  then those whose centers are within 15 degrees, nearest first. The latest hint goes first.
- Lines that have arrived, questions included, are answered in order before the next turn, and nothing
  comes between the lines of one reply. But after 1024 in a row, each search has a turn, even if a hint
  is among the lines that are still waiting. The count starts again whenever no search is under way.

### Questions
- Kept pictures take no room from searches.
- The four questions agree with each other, apart from rounding.
- Being sure allows for a lens, a stretch, a tilt and a crop, even in a picture that shows none. A
  lone star far from the rest could be a stray, so it doesn't make a position sure, not even its own.
  Nor do stars that line up where most of the catalog's around them don't, or in a knot so thick that
  anything would.
- A place is in the picture if the best estimate of its pixel is, once that's rounded to one decimal,
  edges included.
- A star with a `star` line keeps its spot for `label` and `which`, even if its position is just
  outside the picture, so that it has no label. No other star outside the picture takes a spot.
- Each other catalog star in the picture takes the nearest spot that's still free and within the
  tolerance of its position as written, the lower number on a tie. They choose in the order of the
  labels, which goes on past the 1000th for `which`. So a dot that lies on a star of mine can take its
  name, and leave it `unknown` unless another catalog star is near enough and free.
- 1000 `which` questions take under 10 seconds on a connection with no search under way.

### Connections and the server
- There are no accounts and no quotas. Anyone who can reach the port may search, so a few clients can
  hold every connection, or slow the rest with hard pictures.
- The server takes as many connections as its memory allows, at about 70 MB each, and says `bye` to
  the next.
- A line that isn't a command, or is over 256 KB, closes the connection. A line with a bad name isn't
  a command.
- A client that closes its sending side still gets its answers. A last line with no newline is
  dropped, since it may have been cut short.
- A client is disconnected after a minute of silence with no search under way, a minute's pause in
  the middle of a line, or a minute of not reading.
- Nothing is saved. A shutdown drops the searches under way and the kept pictures, and clients have to
  send them again.
- The server doesn't start if the catalog is empty, or has a bad number, a place that's off the sky,
  or a name that's blank, repeated or holds a control character. Other columns are ignored.
