# Which Stars Are These

A TCP server that identifies a photograph's patch of sky from the positions of its stars. It compares
the picture's triangles with a catalog's, one region of the sky at a time, and answers with the
picture's center, scale and rotation, and the names of its stars. It needs no guess at the scale. A
hint, sent at any time, moves the likely regions to the front.

## Running it

    stet build
    tmp/main --listen 127.0.0.1:9000 --catalog sample/pleiades.csv

The catalog is a CSV file with the columns `name`, `ra`, `dec` (both in degrees) and `mag`. The sample
has only rough positions for 13 of the Pleiades. This sends a picture of them, and a hint:

    (cat sample/picture.txt; echo "hint m45 57 24") | bash -c \
      'exec 3<>/dev/tcp/127.0.0.1/9000; cat >&3; sed "/solved/q" <&3'

The answer ends like this, after however many regions were tried before the hint arrived:

    tried m45 1/412 ra=60.0 dec=25.0
    star m45 1 Alcyone
    star m45 2 Atlas
    ...
    star m45 14 22 Tauri
    solved m45 ra=56.74990 dec=24.12007 scale=6.00055 rotation=30.009 mirrored=no stars=13

On a made-up catalog of 120,000 stars, trying the whole sky took 0.2 s for each picture. With 2.5
million it took 3 s, after a start of 4 s, in 700 MB.

## The protocol

Each message is one line of UTF-8, of words separated by spaces. A client can have 256 pictures under
way on one connection, each with a NAME of its choice, and should keep reading while it sends.

| The client sends | Meaning |
|-|-|
| `solve NAME WIDTH HEIGHT X,Y X,Y ...` | Search for a picture. List its stars **brightest first**, in pixels right and down from the top left corner. |
| `hint NAME RA DEC` | The picture may be near here, in degrees. Try that region next, and then its neighbors. |

| The server sends | Meaning |
|-|-|
| `searching NAME` | The picture was accepted. It will get one `solved` or `unsolved`. |
| `refused NAME WHY` | The `solve` wasn't accepted. An earlier search with that name carries on. |
| `tried NAME N/412 ra=… dec=…` | The region with this center has been searched. |
| `hinted NAME moved=N` | This many regions that hadn't been tried are now at the front. |
| `ignored NAME WHY` | The hint was malformed, or that search isn't under way. |
| `star NAME N STAR` | The picture's Nth star, from 1, is this one of the catalog's. These come just before `solved`. |
| `solved NAME ra=… dec=… scale=… rotation=… mirrored=… stars=…` | The center is at pixel (WIDTH/2, HEIGHT/2). The scale is in arcseconds a pixel. The rotation is where the top of the picture points, in degrees east of north. `mirrored=no` means that east is to the left when north is up. |
| `unsolved NAME` | Every region was tried, and none matched. |
| `bye WHY` | The server is closing the connection, and dropping its searches. |

NOTES.md has the finer rules and the limits.

## What's proved, and what's only tested

Proved, for every input:
- A match pairs no catalog star with two picture stars, and no picture star with two catalog stars.
- A match has the three stars of its first triangle, and at least five more. Each pair is a star of
  the catalog and a star of the picture, which are within the tolerance of each other in the match's
  pose. This holds because it's checked on every match before it's announced. The projection that
  the check uses is only tested.
- Whatever the hints, each of the 412 regions is either waiting or has had its one turn, and a search
  gives up only on the turn of its last region.
- After a hint, the hinted region is the next that its search tries, unless it was tried already.
  Working out which region holds a place is only tested.
- No request ends a search or changes its picture, no two searches on a connection share a name, and
  a turn ends a search just when it produces that search's answer.

Only tested, on made-up skies and the sample, and never yet on a real photograph:
- That real matches are found, with the right center, scale and rotation, despite noise, missing
  stars, false stars and mirroring, and that noise and the wrong cluster aren't matched.
- That a turn searches the region that it reports, and announces what it finds there.
- Reading the catalog and the requests, and writing the notices.
- Late hints, several clients at once, slow and half-closed connections, and shutting down.
