# Reviews

## 2027-01-07, at 01157db

One bug was found. Everything here was seen on the built server, over TCP.

### Bug: `which` gives a star its neighbor's name, and calls the neighbor unknown

**Input.** A whole frame 30 degrees wide, through a lens with 4% of barrel distortion, which the
ticket's case 6 allows. It has 300 stars, with no noise and no strays, and its Nth star is SN. This
writes the catalog to sky.csv, and prints the `solve` line:

    import math, random
    r, stars = random.Random(186), []
    with open("sky.csv", "w") as f:
        print("name,ra,dec,mag", file=f)
        for n in range(1, 301):
            x, y = r.uniform(-1900, 1900), r.uniform(-1400, 1400)
            ra, dec = 180 - math.degrees(math.atan(x / 7500)), math.atan(-y / math.hypot(x, 7500))
            print(f"S{n},{ra:.5f},{math.degrees(dec):.5f},{n / 50}", file=f)
            lens = 1 - 0.04 * (x * x + y * y) / 2500**2
            stars.append(f"{2000 + x * lens:.1f},{1500 + y * lens:.1f}")
    print("solve p 4000 3000", *stars)

Once it's solved, ask `which p 4` and `which p 142`.

**The right answer** is S4 and S142. The server's own `pixel` puts S4 at 3741.3,673.6 and S142 at
3716.7,688.7, both with `sure=yes`, and those are exactly the pixels of stars 4 and 142. They're 29
pixels apart, and the tolerance is 12.5. README.md says that `which` names a catalog star "that's
within the tolerance", and the ticket says that `unknown` means that it's none of the catalog's.

**The program** says:

    which p 4 ra=166.60561 dec=6.27378 sure=yes S142
    unknown p 142 ra=166.79831 dec=6.16003 sure=yes

So the fourth brightest star has the wrong name, and an ordinary star looks like a comet, with no
warning. The search's `star p 4 S142` is wrong in the same way, and so is `label p 1000`:

    label p x=3741.3 y=673.6 sure=yes spot=none S4
    label p x=3716.7 y=688.7 sure=yes spot=4 S142

With 0 in place of 0.04, all 300 stars get their own names.

**How often.** These pictures had a star named after one that's well beyond the tolerance. The worst
was 11 tolerances away. Case 6's 98% is still met, since it's usually one star in a picture.

| Pictures | With such a name |
|-|-:|
| The script above, with the seeds 0 to 199 | 19 of 200 |
| Like those of case 6 | 4 of 100 |
| The same, through lenses that distort by up to 10% | 13 of 60 |
| Stretched by up to 5%, with 500 stars | 12 of 55 |
| Not warped | 0 of 60 |

### For the owner to decide

1. **In a mosaic, many sure positions are wrong, and ordinary stars are unknown.** README.md says that
   seams haven't been tried. I took 20 frames of 4000 by 3000 with 500 stars each, and moved the stars
   with x over 3200 down by 40 pixels. All were solved. In every one, `sure=yes` places missed, 19% of
   them in all and by up to 3.3 tolerances, and 17% of the stars were `unknown` with `sure=yes`. A seam
   of 20 pixels and a ripple of 15 did about the same. Should such pictures be unsure, or ruled out?
2. **1000 `which` questions can take over 10 seconds while the connection has searches under way.**
   With 2.5 million catalog stars, 50,000 of them in the picture, and 20 other pictures being searched
   for, asking one at a time took 14 s. It took 0.6 s with no searches, or with all 1000 sent at once.
   Does the ticket's limit cover a helper that asks in the middle of a batch?
3. **A deep catalog hides most comets.** With 50,000 catalog stars in the picture, 441 of 500 stray
   dots got a name. README.md warns of this, but a reply doesn't say how near or how faint its star is.
4. **A brighter dot within the tolerance takes a star's name,** even when the star itself is listed.
   Put `232,722` first in the sample picture's list. That dot is HD 23753, and the real one, 3 pixels
   away, is `unknown`. This is the open question in NOTES.md. A star that's listed twice is the same.
5. **One client can shut out the rest.** After 175 or so connections from one program, the next was
   told that the server is full. NOTES.md says that there are no quotas.

### What else was tried, with nothing wrong

- The ticket's cases, ties in brightness, malformed and huge values, names outside ASCII, CRLF, a line
  cut short, a half-closed connection, and a name that's solved again or asked about by a stranger.
- Eight clients at once, each solving 257 pictures under the same names, and a shutdown.
- Catalogs with a byte order mark, quoted names, extra columns, each star twice, or a row cut short.
- Frames on the poles, and sides from 360 to 1,000,000 pixels. Noise, a grid, a cluster and a row were
  each unsolved within 10 s on 2.5 million stars.
- The centers of 2,500 whole frames through lenses that distort by up to 10%, and of 2,500 half-hidden
  crops. None missed its limit, so I didn't see the misses that README.md reports for such crops.

## 2027-01-07, at cde1849

Three more bugs were found, all on the built server, over TCP. This review looked at what a real
photograph has and the made-up ones don't: star clusters, a foreground and water. Each script writes
its catalog to sky.csv, and prints the `solve` line. The frames are 30 degrees wide, and the tolerance
is 12.5 pixels.

### Bug 1: in a cluster near a corner, every star is misnamed or unknown, with `sure=yes`

**Input.** A whole frame through a lens with 4% of barrel distortion, with no noise and no strays. Its
Nth star is SN, and every third one is in a cluster that's about a degree across.

    import math, random
    r, stars = random.Random(65), []
    with open("sky.csv", "w") as f:
        print("name,ra,dec,mag", file=f)
        for n in range(1, 301):
            x, y = r.uniform(-1900, 1900), r.uniform(-1400, 1400)
            if n % 3 == 0: x, y = r.gauss(1750, 50), r.gauss(1250, 50)
            ra, dec = 180 - math.degrees(math.atan(x / 7500)), math.atan(-y / math.hypot(x, 7500))
            print(f"S{n},{ra:.5f},{math.degrees(dec):.5f},{n / 50}", file=f)
            lens = 1 - 0.04 * (x * x + y * y) / 2500**2
            stars.append(f"{2000 + x * lens:.1f},{1500 + y * lens:.1f}")
    print("solve p 4000 3000", *stars)

Once it's solved, ask `which p 3`, `which p 9` and `pixel p 167.14053 -9.66806`, which is S3's place.

**The right answer** is S3, S9 and star 3's pixel, 3661.2,2771.6. A sure position has to be true to
within the tolerance, and the ticket's case 6 asks for 98% of the names through such a lens.

**The program** says this. The pixel is 45 pixels off.

    which p 3 ra=167.42730 dec=-9.52529 sure=yes S75
    unknown p 9 ra=167.42144 dec=-8.94551 sure=yes
    pixel p x=3701.1 y=2792.6 sure=yes

None of the cluster's 100 stars gets its own name. Of all 300, 64 are `unknown` and 48 have another's
name, each with `sure=yes`. Unlike in the last review's bug, the positions are wrong too. With 0 in
place of 0.04, all 300 get their own names.

**How often.** These pictures had a sure position that missed. The worst was 8 tolerances off. The
clustered sky has 120,000 scattered stars, and 400 clusters of 150.

| Pictures | With a miss |
|-|-:|
| The script above, with the seeds 0 to 99 | 15 of 100 |
| Whole frames of 300 or 1000 stars on a clustered sky, through lenses of up to 4% | 20 of 400 |
| Either kind, through a true lens | 0 of 300 |

### Bug 2: false dots in the foreground make wrong positions sure

**Input.** A frame through a true lens, with 100 stars in its top third. The rest is landscape, where
300 lights or hot pixels were measured. They're fainter than every star, and so are listed last.

    import math, random
    r, stars = random.Random(14), []
    with open("sky.csv", "w") as f:
        print("name,ra,dec,mag", file=f)
        for n in range(1, 3001):
            x, y = r.uniform(-2000, 2000), r.uniform(-1500, 1500)
            ra, dec = 180 - math.degrees(math.atan(x / 7500)), math.atan(-y / math.hypot(x, 7500))
            print(f"S{n},{ra:.5f},{math.degrees(dec):.5f},{n / 500}", file=f)
            if n <= 300 and y < -500: stars.append(f"{2000 + x:.0f},{1500 + y:.0f}")
    lights = [f"{r.randrange(4000)},{r.randrange(1000, 3000)}" for _ in range(300)]
    print("solve p 4000 3000", *stars, *lights)

Once it's solved, ask `sky p 500,2900`.

**The right answer** is RA 191.30993, Dec -10.37269, or else `sure=no`, since no star is near. Without
the lights, the program gives that place to a tenth of a pixel, with `sure=no`.

**The program** says this, which is 88 pixels off:

    sky p ra=190.80359 dec=-10.78615 sure=yes

**How often.** These pictures had a sure position that missed, on a grid of 100. The worst was 9
tolerances off. Apart from the script's, they're 10 to 40 degrees wide, through lenses of up to 4%.

| Pictures | With a miss |
|-|-:|
| The script above, with the seeds 0 to 99 | 56 of 100 |
| 300 stars in the top third, and no false dots below | 0 of 100 |
| The same, with 30 | 6 of 100 |
| The same, with 100 | 25 of 100 |
| The same, with 700 | 61 of 100 |
| A whole frame of 40 stars, and then 900 false dots all over it | 27 of 100 |
| The same, with 100 stars | 0 of 100 |

With the script's pictures, 18% of the sure positions in the hidden part missed. README.md has none
missing there, and the ticket that added `sky` allowed 1%. In the whole frames of 40 stars, 37 of the
4000 real stars were `unknown` with `sure=yes`.

### Bug 3: a sky that's reflected in a lake can be solved as its reflection, even for a true hint

**Input.** A camera with a true lens points 2 degrees above the horizon, at RA 180, Dec 2. Below the
horizon, still water shows the same stars, each a magnitude fainter.

    import math, random
    r, dots, up = random.Random(4), [], math.radians(2)
    with open("sky.csv", "w") as f:
        print("name,ra,dec,mag", file=f)
        for n in range(1, 301):
            ra, dec, mag = r.uniform(-16, 16), r.uniform(0, 14), 2 * math.log10(n)
            print(f"S{n},{180 + ra:.5f},{dec:.5f},{mag:.3f}", file=f)
            for d, m in (dec, mag), (-dec, mag + 1):  # the star, and its reflection
                a, d = math.radians(ra), math.radians(d)
                ahead, high = math.cos(d) * math.cos(a), math.sin(d)
                z = (ahead * math.cos(up) + high * math.sin(up)) / 7500
                x = 2000 - math.cos(d) * math.sin(a) / z
                y = 1500 - (high * math.cos(up) - ahead * math.sin(up)) / z
                if 0 <= x <= 4000 and 0 <= y <= 3000: dots.append((m, f"{x:.1f},{y:.1f}"))
    print("solve p 4000 3000", *(dot for _, dot in sorted(dots)))

Send that line together with `hint p 180 2`, and then ask `which p 1`.

**The right answer** is where the camera pointed, by rule 6 of NOTES.md, or else `unsolved`. With no
hint, the program gives it, and names star 1 as S1:

    solved p ra=180.00001 dec=2.00000 scale=27.50196 rotation=0.000 mirrored=no stars=79

**The program,** with the hint, is 4 degrees off and upside down, and the brightest star is unknown:

    solved p ra=179.99710 dec=-1.99500 scale=27.49556 rotation=180.025 mirrored=yes stars=22
    unknown p 1 ra=171.55362 dec=-1.44408 sure=yes

**How often.** Of the seeds 0 to 99, only this one. With no hint, on a whole sky of 240,000 stars and
with the frame simply mirrored below y=1600, it was 5 of 100 pictures, or 15 of 100 when the
reflection was only 0.6 magnitudes fainter.

### For the owner to decide

The last review's five questions are still open.

1. **Clean pictures whose pixels are 7% or more from square are nearly never solved.** One of 100 was
   solved at 6.7%, as in PAL video, and none of 300 at 9% to 33%. README.md tests up to 5%, but
   NOTES.md gives no limit. Should it?
2. **Some smooth warps give sure positions that miss.** With refraction, in a frame 40 degrees wide
   with stars right down to the horizon, 9% of them did, by up to 1.7 tolerances. From a degree above
   the horizon it was 1 in 5000. A lens with 4% of distortion that's nearly all in the corners gave
   misses in 5 of 100 pictures, by up to 2.2. Should README.md list these?
3. **A picture with every star doubled, as when the tripod is knocked, can get the fainter copy's
   pose.** With copies 40 pixels apart, 6 of 100 did, and their brighter stars were then `unknown` or
   misnamed. Is either copy's pose good enough?

### What else was tried, with nothing wrong

- Panoramas, upright frames, 160 by 120 thumbnails, fisheye and moustache lenses, shears, keystones,
  and crops from frames 60 to 90 degrees wide. Each center that was given was within its limit.
- Saturated stars in any order, missing bright stars, vignetting, a round field, a caption, and an
  inset of the same sky or another. No center missed, though another sky's inset gave sure positions
  that missed in 2 of 100 pictures.
- Catalogs that are shallow, end in mid-frame, lack half their stars or have rounded magnitudes, and
  one with 500,000 stars at one place. Blank lines, bare CRs, UTF-16 and a file joined to itself were
  read or plainly refused. A linked catalog that was emptied after the start did no harm.
- A question 30 s after a batch that took 87 s, a line sent a byte every 25 s, 300 connections reset
  in mid-search, and 30,000 mixed lines on 400 names. Each accepted picture there got one answer, and
  each `unsolved` came after 412 different regions.
