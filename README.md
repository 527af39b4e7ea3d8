# Painting With Your Eyelids

You're dozing at a carnival while a parade of kites drifts past. Open your eyes at the right
moments, and the afterimages build up into a picture, such as a red boat under a yellow moon.

It's a web page written in Stet, and Stet's pages are experimental. It has only been tried in
Chromium.

    stet run --watch    # serves it at http://127.0.0.1:8080, and needs Node 22.15 or later
    stet test           # runs the tests, most of the page's in Chromium
    stet prove          # proves the claims
    stet release        # writes the site to site/dist

A host has to serve the page at the top of its site, and answer paths such as /gallery with it too.

## How to play

Hold the big button, the eye or Space to open your eyes. Do it as the kites' shadows fill the dotted
outlines on your eyelid. **Show me** plays any request for you, and hiding the outlines makes the
game harder. Space always works the eyes, so press the other buttons with Enter.

- Whatever is inside the eye leaves its opposite color, so a teal boat makes a red one. Afterimages
  mix as lights do.
- A stare reaches full strength in 0.8 seconds, and after that only smears. The parade slows to a
  tenth while you stare, and your lids fall after 4 seconds.
- An impression fades by half in about 28 seconds, so order matters. The parade goes round for as
  long as you like, and waits while the tab is hidden.
- You get as many glimpses as the target took. Shutting your eyes on the last one finishes the
  picture, and a likeness of 40%, 60% or 80% earns one, two or three stars.
- What one of the target's glimpses catches is a *part*. A picture has a part if each of its kites
  was caught **in its own color, within an eighth of the eye's width of its place, and with at least
  a fifth of its strength in the target.** It's enough to come that near at any time in a stare, on
  any lap, and several stares add up. Otherwise the part is missing.
- A picture with a part missing scores at most the share of the parts that it has, and at most 79%.
  Its verdict first names the missing kites, by the color that they leave and their shape. Then it
  explains opposite colors if you caught a twin, which is the right shape in the wrong color.
- When the verdict blames strength, it calls a picture with less light than its target too faint, and
  advises a longer stare, and one with more too strong, and advises a shorter one. But if the light
  is within 5% of the target's, and each kite within 10% of its strength, it blames timing instead.
- Each picture of yours that isn't blank is kept in this browser's gallery, where you can save it as
  a postcard. Taking one down doesn't lose its stars. A picture that you leave unfinished is lost.
  Saved pictures and best scores are never judged again.

There are nine requests, and the page opens on the first of those with the fewest stars.
**Surprise me** makes up more, and a surprise's address gives a friend the same parade.

## The rules that it keeps

**Nothing is added while the eyes are shut.** It's proved that while they're shut, time adds no
impression, lengthens none and only fades each, and that fading never brightens the glow that a kite
leaves. That no pixel of the whole picture brightens is only tested. The shadows and outlines on the
lid are guides, and are no part of the picture.

**Each opening spends exactly one glimpse.** It's proved that opening spends one and starts one
impression, that shutting and waiting spend none, that a second press during a hold changes
nothing, and that the count never goes below zero. That the page's events reach those rules is only
tested.

**An afterimage is the opposite color, and stronger with a longer stare.** For one kite at one pixel,
it's proved that a full, fresh stare leaves exactly the opposite color, and that a longer stare is
never dimmer. It's also proved that an older impression is never fresher than a newer one. Which
pixels a kite covers, and how several kites add up, is only tested.

**Every target is made from real moments in its own parade.** A request has no picture of its own,
only cues, and its target comes from playing them by the player's rules. It's tested, and not
proved, that pressing on those cues scores 100% on all nine requests and on generated surprises.

**Likeness is judged on both color and position.** It's proved that an exact copy of a target that
isn't blank scores 100%, that the likeness is never above its Position or its Color figure, and that
it's 0% if every pixel is dark in one picture or clashes in hue. Which hues clash, and the scores in
between, are only tested.

**A picture that lacks a part never earns three stars.** It's proved that three stars need a kite of
every shape and color that the target has, that a picture in which a part isn't found gets fewer,
and no more than its share, and that one in which all are found scores just as its pixels do. Finding
the parts is only tested. That covers what's too faint or too far, and that a part is still found
0.2 seconds off, at half strength or on the next lap. The verdict's words are only tested too.

**The gallery keeps what's painted.** It's proved that adding a picture replaces no other, and lowers
no best score. Saving to the browser, taking down and Undo are only tested.

Page tests read back the figures, the lists and chosen pixels of the drawings. The music is tested
only for its notes and its switch, and the postcard only for being a PNG.

## The code

In site/src, rules/ has the game with no vars or views: start with doze.stet, then picture.stet and
likeness.stet. draw/ has the canvas drawings, and the files beside those two folders are the screens.
saved/ records the layout of what the browser keeps.

The page uses Stet's look, icons, dialog, toasts and tooltips. It leaves out three parts that might
have fitted: widgets/shortcuts, since the one key is held and not pressed; extra/zoomable, since an
afterimage has no finer detail to see; and widgets/tabs, since each screen has its own address.
