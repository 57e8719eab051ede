# Which Stars Are These

This is a TCP server that works out which patch of sky a photograph shows. You send it the positions
of the picture's stars, and it compares their triangles with those of a catalog. It tells you where
the telescope pointed and what the stars are called, and it needs no guess at the scale. Once a picture
is solved, you can ask what's where in it.

It has been tried on made-up skies and one small sample, and never yet on a real photograph.

## Words that are used here

- A *place* is a point on the sky. It's given by its right ascension (RA) and its declination (DEC),
  which are the sky's longitude and latitude. Both are in degrees.
- The *catalog* lists the known stars, each with a name, a place and a magnitude. The brighter a star
  is, the lower its magnitude.
- A *spot* is one of the stars that you list for a picture. Spots are numbered from 1, in your order.
  One that isn't really a star, such as a lamp or a hot pixel, is a *false dot*.
- The *tolerance* is a 400th of the picture's diagonal, or 1.5 pixels if that's more. A catalog star
  *lines up* with a spot if it falls that near to it.
- A *position* is the server's estimate of the pixel at which a place is seen, or of the place at a
  pixel. It's *sure* if the picture's stars settle it to within the tolerance.
- A *pose* says how a picture lies on the sky. It has the picture's center, its scale, its rotation,
  and whether it's mirrored.
- A *match* is a pose, along with the *pairs* of a spot and a catalog star that line up in it.
- A pose treats a picture as *flat*, as if a perfect camera had taken it. The *warp* is how the real
  picture differs, because its lens distorts, its pixels aren't square or it was cropped off center.
- The sky is cut into 412 *regions*, each about 10 degrees square. A search tries one region in each
  *turn*. A *hint* is your guess at a place, which moves the regions around it to the front.

## Running it

Build the server, and start it with a catalog:

    stet build
    tmp/main --listen 127.0.0.1:9000 --catalog sample/pleiades.csv

The catalog is a CSV file with the columns `name`, `ra`, `dec` and `mag`. The sample has only rough
places for 13 of the Pleiades, and sample/picture.txt is a picture of them, named m45.

Paste these lines into bash, in another terminal. They send that picture, print its answer without
the notices of progress, and then ask three questions.

    exec 3<>/dev/tcp/127.0.0.1/9000
    cat sample/picture.txt >&3
    sed '/^tried /d; /^solved /q' <&3
    printf 'which m45 1\nwhich m45 5\nsky m45 700,400\n' >&3
    head -n 3 <&3
    exec 3>&-

They print this:

    searching m45
    star m45 1 Alcyone
    star m45 2 Atlas
    star m45 3 Electra
    star m45 4 Maia
    star m45 6 Merope
    star m45 7 Taygeta
    star m45 8 Pleione
    star m45 9 HD 23753
    star m45 10 Celaeno
    star m45 11 18 Tauri
    star m45 12 Asterope
    star m45 13 HD 23923
    star m45 14 22 Tauri
    solved m45 ra=56.74990 dec=24.12007 scale=6.00055 rotation=30.009 mirrored=no stars=13
    which m45 1 ra=56.87077 dec=24.10442 sure=yes Alcyone
    unknown m45 5 ra=56.42412 dec=25.00815 sure=no
    sky m45 ra=56.63729 dec=24.27556 sure=yes

Each `star` line names a spot, and the `solved` line gives the pose. The last three lines say that the
first spot is Alcyone, that the fifth is none of the catalog's stars, and what place is at the pixel
700,400.

## The protocol

Each message is one line of UTF-8, of words separated by spaces. A client can have 256 pictures under
way on one connection, each with a NAME of its choice, which other connections can't see. Their
searches take turns, so the answers can come in any order. A client should keep reading while it sends.

| The client sends | Meaning |
|-|-|
| `solve NAME WIDTH HEIGHT X,Y X,Y ...` | Search for a picture. List its stars **brightest first**, in pixels right and down from the top left corner. |
| `hint NAME RA DEC` | The picture may be near here, in degrees. Try that region next, and then its neighbors. A hint can be sent at any time during the search. |
| `sky NAME X,Y` | What place is at this pixel of a solved picture? A connection keeps the 256 that it solved last. |
| `pixel NAME RA DEC` | At what pixel is this place? |
| `label NAME COUNT` | Which are the COUNT brightest catalog stars in it? COUNT is from 1 to 1000. |
| `which NAME N` | Which catalog star is the picture's Nth, however faint? N is from 1 to 1000. |

| The server sends | Meaning |
|-|-|
| `searching NAME` | The picture was accepted. It will get one `solved` or `unsolved`. |
| `refused NAME WHY` | The `solve` wasn't accepted. An earlier search with that name carries on. |
| `tried NAME N/412 ra=… dec=…` | The region with this center has been searched. |
| `hinted NAME moved=N` | This many regions that hadn't been tried are now at the front. |
| `ignored NAME WHY` | The hint or question was malformed, the hint's search isn't under way, no picture is kept under the question's name, its pixel is outside the picture, or its N is past the end of the picture's list. |
| `star NAME N STAR` | The picture's Nth star, from 1, is this one of the catalog's. These come just before `solved`. |
| `solved NAME ra=… dec=… scale=… rotation=… mirrored=… stars=…` | The center is at pixel (WIDTH/2, HEIGHT/2). The scale is in arcseconds a pixel. The rotation is where the top of the picture points, in degrees east of north. `mirrored=no` means that east is to the left when north is up. |
| `unsolved NAME` | Every region was tried, and none matched. |
| `sky NAME ra=… dec=… sure=…` | The place at that pixel, in degrees with five decimals. |
| `pixel NAME x=… y=… sure=…` | The pixel of that place, with one decimal. |
| `outside NAME` | That place isn't in the picture. |
| `label NAME x=… y=… sure=… spot=… STAR` | A catalog star is at this pixel, and is the picture's star with that number, or `none` of them. These come brightest first, with ties in the catalog's order. |
| `labeled NAME stars=N` | There were N `label` lines. |
| `which NAME N ra=… dec=… sure=… STAR` | The picture's Nth star is this one of the catalog's. The place and `sure` are those that `sky` gives for its pixel. |
| `unknown NAME N ra=… dec=… sure=…` | It's none of the catalog's. |
| `bye WHY` | The server is closing the connection, and dropping its searches and its kept pictures. |

`solved` treats a picture as flat. The answers to questions allow for its warp, so they may differ from
what the pose would give. `sure=yes` says that a position is true to within the tolerance. `sure=no`
marks a best estimate, where the stars are too few or too far away.

NOTES.md has the finer rules and the limits.

## When an answer can be wrong

**`sure=yes` is for one exposure with a smooth warp.** The server doesn't follow the seams of a mosaic,
refraction in a picture with stars right down to the horizon, or a lens that distorts mostly in its
corners. Sure positions can miss in all of those. In a mosaic with everything right of x=3200 moved down
by 40 pixels, 14% of them did, by up to 4 tolerances.

In other pictures, a pose or a sure position misses only rarely. The tables below have the rates.

A picture that shows the sky and a fainter reflection, as in a lake, gets the sky's pose or
`unsolved`, whatever the hints. **A reflection that's alone, or as bright as the sky, can't be told
from a mirrored picture,** and may be solved as one. So can one that has only a sliver of sky, under a
tenth of the frame. That happens to about one such picture in eight.

`which` names a star of yours after a catalog star in the picture that's within the tolerance of it,
whether or not that position is sure, and prefers the brighter. **A deep catalog can name a dot by
accident.** With 5,000 catalog stars in the picture, about one false dot in six gets a name, and with
50,000 most do. So a name doesn't rule out a comet. Nor does `unknown` prove one: a catalog star is
given to just one of yours, so if you list a star twice, one of the two can be unknown.

## What's proved, and what's only tested

**Nothing proves that a pose, a position or a star's name is the true one.** The rules below tie names
to the server's own positions. That those are true, and which of them are sure, is only tested.

**Checked on every match.** A guess that fails one of these checks is passed over. It's proved that no
match is announced without passing them.
- No catalog star is paired with two picture stars, and no picture star with two catalog stars.
- A match has the three stars of its first triangle, and at least five more, so a picture that shows
  fewer than eight catalog stars is never solved. Each pair is a star of the catalog and a star of that
  picture, which line up in the match's pose. Working out where a catalog star falls in the picture is
  only tested.
- No pair has a catalog star whose position, as `pixel` gives it, is sure and beyond the tolerance
  from the picture's star.
- Its odds against an accident are at least a trillion to one. They count each star that lines up in
  the flat picture once at most, including any whose pair the last check drops. The formula for the
  odds, and finding the missing stars that count against it, are only tested.
- By the server's estimate, its stars settle the pose within the limits in NOTES.md. That estimate is
  only tested.

**Proved, for every input.** These don't rule out a crash, or say how long an answer takes. Splitting
a line into words, reading its numbers, and the wording and numbers of most replies are only tested.

These rules are proved of searches:
- A well-formed picture is accepted just when its name is free and there's room. It's searched for with
  the name and the size that were sent, and its stars are numbered as in the client's list. Choosing
  which of them to use is only tested.
- No `solve` or `hint` ends a search, changes its picture or touches a search with another name.
- Whatever the hints, no region is dropped or tried twice, and a search gives up only after all 412.
- After a hint is accepted, the region that it points to is the next that its search tries, unless it
  was tried already. Which hints are accepted, and the order of that region's neighbors, are only
  tested.
- Every catalog star belongs to a region, the one that a hint at its place puts first. A region comes
  up empty only after each of its stars' triangles has been tried. Where the regions lie, which
  neighbors make a star's triangles, and recognizing a triangle are only tested.
- A turn searches the region that it reports, for its own picture, and announces a match just when it
  finds one there. A search ends just when it gives its answer. Until then, each turn sends it to the
  back of the queue, with its other regions in the same order.
- `solved` and `unsolved` come only from turns, and each turn's lines are sent once. A match is written
  as one `star` line for each of its pairs and no others, and then a `solved` line.

These are proved of questions:
- A solved picture is kept under its name, with the match that was announced, so its questions start
  from the pose in its `solved` line. While the connection lasts, it goes just when another is accepted
  under that name, or it's the oldest of 256 and another is solved. No name stands for two pictures on
  a connection, whether kept or being searched for.
- A question's reply depends only on the catalog and the picture that's kept under its name, and not on
  what was asked before. With no such picture, it's ignored. It changes no search, and doesn't change
  what's kept or for how long.
- Across a picture's `star` lines and one reply to `label`, no catalog star is paired with two picture
  stars, nor a picture star with two catalog stars. A star that has both lines has the same number in
  each.
- Each pair that `label` or `which` gives is that of a `star` line, or else a catalog star of that name
  has a position within the tolerance of the picture's star. That no two have the same name is part
  of reading the catalog, which is only tested.
- `which` never gives two of a picture's stars the same name, and never contradicts a pair in the
  `star` lines or in the reply to `label NAME 1000`.
- A picture star is `unknown` only if each catalog star in the picture that's within the tolerance of
  it, however faint, has been given to another picture star. That the other star is a better fit, or
  even a near one, isn't proved.

The rest of `label` and `which` is only tested, against a plain scan of the catalog: which stars are
listed and in what order, that a smaller COUNT gives the first of the same labels, and that each
catalog star with no `star` line, brightest first, takes the nearest free picture star within the
tolerance.

**Only tested.** The tests check these on made-up skies and the sample:
- Real matches are found, with the right center, scale and rotation, despite noise, missing stars,
  false dots and mirroring. Noise and the wrong cluster aren't matched.
- A pose, if one is given, is right through a lens that distorts by up to 10%, and with up to three
  quarters of the frame hidden. So it is for stars in a row, and for a picture that's stretched by up
  to 5%, tilted, or cropped anywhere from a frame up to 54 degrees wide, apart from the misses below.
- Unrelated stars reach odds of n to 1 at most once in n times, in clusters of many sizes. That's
  tried only up to 1000 to 1, and doesn't hold for a knot of just two or three spots.
- A reflection isn't taken for the sky. The next section measures that.
- Sure positions are true, also among clusters and false dots, and the four questions agree.
- `which` gives stars their own names. In test/which.stet it does for over 98% of 40,000, in wide
  frames of 1000 stars on a sky of 240,000. test/clusters.stet asks for 98% with clusters. In a knot
  whose stars are nearer each other than they're measured, names are often swapped.
- One connection can't ask about another's pictures.
- The catalog is read as it was written, and a bad one is refused.
- A connection keeps reading and taking turns until each search has its answer, even while its client
  keeps sending. It reads up to 1024 lines that have arrived before the next turn.
- The server copes with late hints, several clients at once, slow and half-closed connections, and
  being shut down.

## How fast it is

On a made-up catalog of 120,000 stars, trying the whole sky took 0.2 s for each picture. With 2.5
million it took 3 s, after a start of 4 s, in 700 MB. Checking a match and measuring its picture's
warp add about 15 ms if it has 300 stars, and 50 ms if it has 1000. A lake whose sky is too thin to
solve can take a few seconds, since its reflection is found again and again. 1000 labels take about 10
ms. The first `which` goes through the whole catalog. That takes 50 ms with 240,000 stars, and 0.4 s
with 2.5 million of which 50,000 are in the picture. Each million in the picture adds about 4 s. After
that, 1000 of them take 40 ms in all.

## How often a pose misses its limits

slow/misses.stet drew 2000 pictures of each kind, on a sky of 120,000 stars, with the seed 2027. None
was used for tuning. A miss is a center or a rotation that's outside the limits in NOTES.md. Frames
are 20 to 54 degrees wide unless the row says otherwise, and stretches are up to 5%.

| Kind of picture | Solved | Misses |
|-|-:|-:|
| Not warped, and most of them partly hidden | 1701 | 0 |
| The top left quarter of a frame 30 to 46 degrees wide | 1912 | 0 |
| The same, 46 to 54 degrees wide | 640 | 0 |
| A whole frame 10 degrees wide, stretched | 1806 | 0 |
| Cropped and stretched | 1196 | 0 |
| The same, with just 10 to 25 stars | 320 | 0 |
| The same, with 60 stars but partly hidden | 349 | 0 |
| Tilted by up to 3%, and partly hidden | 1425 | 0 |
| Cropped, through a lens that distorts by up to 6%, and partly hidden | 717 | 10 |
| A whole frame on a sky with clusters | 1962 | 6 |
| A whole frame with 40 stars, and then 900 false dots | 2000 | 0 |
| A true lens over a drawn lake, flipped about y=1600 and a magnitude fainter | 2000 | 0 |
| A lake, with the sky in 30% to 75% of the frame | 1991 | 0 |
| The same, with the sky in 10% to 30% | 986 | 1 |
| The same, with the sky in 3% to 10% | 249 | 249 |

The last six kinds are 10 to 40 degrees wide, through lenses that distort by up to 4% unless the row
says otherwise. The clustered sky has 400 more clusters of 150 stars. The last three lakes are true
reflections, 0.4 to 1.4 magnitudes fainter.

**A crop through a poor lens that's also partly hidden can still miss,** in about one pose of 70.
The worst here was 1.4 times as far off as is allowed, and such a miss can reach twice the limit.

**On a sky with clusters, about one pose in 300 misses,** at worst by 1.5 times the limit. The miss
under 10% to 30% of sky was the sky's own pose, at 1.03 times. Only the last row has reflections'
poses: so thin a sky is never solved itself, and one time in eight it has too few stars to give the
reflection away.

Other pictures can miss, more rarely, if their stars are too few or too bunched to show their warp.

## How often a position is sure, and how often a sure one misses

slow/positions.stet drew 1000 pictures of each kind, on a sky of 240,000 stars, with the seed 2027.
None was used for tuning. It asked for the place at 100 pixels of each solved picture, on a grid that
includes the corners. A miss is a sure position that's further from the truth than the tolerance.

Whole frames are 4000 by 3000 and 10 to 40 degrees wide, through lenses that distort by up to 4% either
way. Crops are cut from frames 20 to 54 degrees wide. Stars are measured to half a pixel, except in the
rows that say "flawed". There it's a pixel, a tenth of the stars are missed, and four are false.

| Kind of picture | Solved | Sure | Sure ones that miss |
|-|-:|-:|-:|
| A whole frame, with 300 stars | 1000 | 100.0% | 0 of 100,000 |
| The same, flawed, but measured to 3 pixels and with 60 false stars | 999 | 95.0% | 0 of 94,953 |
| The same frame at 480 by 360, with 1000 stars | 1000 | 96.6% | 0 of 96,563 |
| A whole frame with 10 to 25 stars, flawed | 894 | 43.8% | 0 of 39,130 |
| The same, through a true lens | 937 | 42.6% | 0 of 39,911 |
| 300 stars, all in the top third: in that third | 1000 | 100.0% | 0 of 40,000 |
| The same: in the hidden part | | 27.6% | 0 of 16,537 |
| 100 stars, all in the top third: in that third | 1000 | 99.7% | 0 of 39,886 |
| The same: in the hidden part | | 20.1% | 0 of 12,061 |
| A crop that's stretched by up to 5%, with 100 stars, flawed | 686 | 91.5% | 0 of 62,783 |
| A frame with a true lens, tilted by up to 3%, partly hidden, with 60 stars, flawed: in view | 847 | 86.6% | 0 of 33,211 |
| The same: in the hidden part | | 26.8% | 0 of 12,425 |
| A crop through a lens that distorts by up to 6%, with 100 stars, flawed | 871 | 93.3% | 1 of 81,270 |
| The same, partly hidden, with 60 stars: in view | 359 | 86.7% | 0 of 14,317 |
| The same: in the hidden part | | 16.6% | 0 of 3,210 |
| A whole frame with 300 to 1000 stars, on a sky with 400 more clusters of 150 | 999 | 99.8% | 0 of 99,715 |
| A whole frame with 40 stars, and then 900 false dots | 1000 | 89.1% | 0 of 89,084 |
| 30 to 300 stars in the top third, over 700 fainter false dots: in that third | 1000 | 99.6% | 0 of 39,848 |
| The same: among the dots | | 24.2% | 0 of 14,491 |
| The same stars, over as many false dots that are as bright: in that third | 980 | 99.8% | 0 of 39,116 |
| The same: among the dots | | 24.7% | 0 of 14,500 |
| A lake, with the sky in 30% to 75% of the frame and 300 spots, flawed: in the sky | 996 | 99.9% | 0 of 52,718 |
| The same: on the water | | 35.0% | 3 of 16,388 |

The crop's miss was 1.03 times the tolerance. The three on the water were in one picture, and the
worst was 1.4 times. Every picture here has a smooth warp.

A row with no misses can still have rare ones. With the seed 41, three pictures have one miss each: one
of 669 stretched crops by 1.3 tolerances, a crop through a poor lens by 1.04, and 40 stars among false
dots by 1.7. So **false dots can still make a wrong position sure, in up to about one picture of 1000.**

## Working on it

`stet prove` checks the proofs, and `stet test --scripts` runs all the tests.

In src/, talk.stet reads a connection's lines, and session.stet holds its searches and its kept
pictures. solver.stet makes guesses from triangles, and matching.stet decides which is a match.
chart.stet then gives that picture's positions, from which questions.stet answers.

Each module's own tests are beside it, and those in src/scenarios/ run the whole server on a simulated
network. The scripts in test/ try the built server on real sockets, and those in slow/ measure the
tables above. They all take their made-up skies and cameras from test/support/.
