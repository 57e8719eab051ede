# Reviews

## 2027-01-07, at 01157db

One bug was found. Everything here was seen on the built server, over TCP.

### Bug: `which` gives a star its neighbor's name, and calls the neighbor unknown

**Input.** A whole frame 30 degrees wide, through a lens with 4% of barrel distortion, which the
ticket's case 6 allows. It has 300 stars, with no noise and no strays, and its Nth star is SN. This
writes the catalog to sky.csv, and prints the `solve` line:

    import math, random
    r, stars = random.Random(186), []
    with open("sky.csv", "w") as f:
        print("name,ra,dec,mag", file=f)
        for n in range(1, 301):
            x, y = r.uniform(-1900, 1900), r.uniform(-1400, 1400)
            ra, dec = 180 - math.degrees(math.atan(x / 7500)), math.atan(-y / math.hypot(x, 7500))
            print(f"S{n},{ra:.5f},{math.degrees(dec):.5f},{n / 50}", file=f)
            lens = 1 - 0.04 * (x * x + y * y) / 2500**2
            stars.append(f"{2000 + x * lens:.1f},{1500 + y * lens:.1f}")
    print("solve p 4000 3000", *stars)

Once it's solved, ask `which p 4` and `which p 142`.

**The right answer** is S4 and S142. The server's own `pixel` puts S4 at 3741.3,673.6 and S142 at
3716.7,688.7, both with `sure=yes`, and those are exactly the pixels of stars 4 and 142. They're 29
pixels apart, and the tolerance is 12.5. README.md says that `which` names a catalog star "that's
within the tolerance", and the ticket says that `unknown` means that it's none of the catalog's.

**The program** says:

    which p 4 ra=166.60561 dec=6.27378 sure=yes S142
    unknown p 142 ra=166.79831 dec=6.16003 sure=yes

So the fourth brightest star has the wrong name, and an ordinary star looks like a comet, with no
warning. The search's `star p 4 S142` is wrong in the same way, and so is `label p 1000`:

    label p x=3741.3 y=673.6 sure=yes spot=none S4
    label p x=3716.7 y=688.7 sure=yes spot=4 S142

With 0 in place of 0.04, all 300 stars get their own names.

**How often.** These pictures had a star named after one that's well beyond the tolerance. The worst
was 11 tolerances away. Case 6's 98% is still met, since it's usually one star in a picture.

| Pictures | With such a name |
|-|-:|
| The script above, with the seeds 0 to 199 | 19 of 200 |
| Like those of case 6 | 4 of 100 |
| The same, through lenses that distort by up to 10% | 13 of 60 |
| Stretched by up to 5%, with 500 stars | 12 of 55 |
| Not warped | 0 of 60 |

### For the owner to decide

1. **In a mosaic, many sure positions are wrong, and ordinary stars are unknown.** README.md says that
   seams haven't been tried. I took 20 frames of 4000 by 3000 with 500 stars each, and moved the stars
   with x over 3200 down by 40 pixels. All were solved. In every one, `sure=yes` places missed, 19% of
   them in all and by up to 3.3 tolerances, and 17% of the stars were `unknown` with `sure=yes`. A seam
   of 20 pixels and a ripple of 15 did about the same. Should such pictures be unsure, or ruled out?
2. **1000 `which` questions can take over 10 seconds while the connection has searches under way.**
   With 2.5 million catalog stars, 50,000 of them in the picture, and 20 other pictures being searched
   for, asking one at a time took 14 s. It took 0.6 s with no searches, or with all 1000 sent at once.
   Does the ticket's limit cover a helper that asks in the middle of a batch?
3. **A deep catalog hides most comets.** With 50,000 catalog stars in the picture, 441 of 500 stray
   dots got a name. README.md warns of this, but a reply doesn't say how near or how faint its star is.
4. **A brighter dot within the tolerance takes a star's name,** even when the star itself is listed.
   Put `232,722` first in the sample picture's list. That dot is HD 23753, and the real one, 3 pixels
   away, is `unknown`. This is the open question in NOTES.md. A star that's listed twice is the same.
5. **One client can shut out the rest.** After 175 or so connections from one program, the next was
   told that the server is full. NOTES.md says that there are no quotas.

### What else was tried, with nothing wrong

- The ticket's cases, ties in brightness, malformed and huge values, names outside ASCII, CRLF, a line
  cut short, a half-closed connection, and a name that's solved again or asked about by a stranger.
- Eight clients at once, each solving 257 pictures under the same names, and a shutdown.
- Catalogs with a byte order mark, quoted names, extra columns, each star twice, or a row cut short.
- Frames on the poles, and sides from 360 to 1,000,000 pixels. Noise, a grid, a cluster and a row were
  each unsolved within 10 s on 2.5 million stars.
- The centers of 2,500 whole frames through lenses that distort by up to 10%, and of 2,500 half-hidden
  crops. None missed its limit, so I didn't see the misses that README.md reports for such crops.
