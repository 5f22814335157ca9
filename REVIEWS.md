# Reviews

## 2027-01-08, of 738c433

*Since fixed: bugs 1, 2 and 3. A join now keeps 3:1 too, so `.hint` can't vanish.*

I drove the released page in Chromium, and had Chromium paint some 60 odd stylesheets before and after. These held:
- The ticket's cases, with the offer and Take back on a phone.
- 160 random attempts to join, on the sample and three real stylesheets. Each of the 38 that were made changed only its own group. The CSS was the same after a reload, and was the original once all were taken back.
- Escape, Undo, two tabs, and a file too large to save, which the page says.
- Speed, with 4,000 rules, 2,000 colors, 32 themes or 40,000 pairs. Each opened in under 4 s.

All that follows is at the starting settings. `P` stands for `.p{fill:#7a7a7a;stroke:#7a7a7a;caret-color:#7a7a7a}`, a more used gray for #767676 to merge into.

### Bugs, worst first

1. **A color made with `from` changes its hue and loses its contrast, with no warning.**
   - Input: `:root{--base:hsl(220 10% 98%)} .a{color:hsl(from var(--base) h 80% 45%);background:#fff}`
   - Right: the text stays blue #1754cf, at 6.55:1. README.md says that the colors of a pair that can't be measured are kept exactly.
   - Seen: `--base` becomes #f9fafa, and Chromium paints the text cyan #17cfcf, at **1.93:1**. The report lists `.a` under "Not measured, so kept exactly". Likewise `oklch(from var(--base) 0.55 0.15 h)` on a base of `oklch(0.97 0 150)` goes from green to red.
   - A merge does it too. In `:root{--tint:#f4f6f8} .a{border:1px solid hsl(from var(--tint) h 80% 40%)} .p{fill:#f6f6f6;stroke:#f6f6f6}`, the border goes from blue #1466b8 to red #b81414. Hue warnings has no count, though this is the very change that the designer can't see.

2. **Using a name in a second stylesheet erases it from the first.**
   - Input: open `.a{color:#333}`, and name #333333 `text`. Open `.a{color:#eee}`, and name #eeeeee `text`. Open the first again.
   - Right: #333333 is still `--text`. README.md says that names "are kept while another stylesheet is open", and the page says "Your names and locks stay" as it replaces the file.
   - Seen: it's `--gray-800`, with no warning at any step. Someone who gives a light and a dark theme the same names loses each one from the first.

3. **A declared pair drops below 4.5:1 if its rule is nested in a list of selectors.**
   - Input: `.btn,button{ &:enabled{color:#767676} } button:enabled{color:#000;background:#fff}` and `P`
   - Right: Chromium paints a `<button>` #767676 on white, at 4.54:1, so that has to hold. README.md says that declarations win as they do in a browser.
   - Seen: the text becomes #7a7a7a, at 4.29:1. The report has only black on white, and says "0 dropped below it". `.a,#b{ &.on{color:#767676} } .a.on{color:#000;background:#fff}` fails too, though it's protected when written as `:is(.a,#b).on`.

4. **So does one whose `&` follows a class, inside a tag's rule.**
   - Input: `button{background:#fff; .quiet&{color:#767676} }` and `P`
   - Right: 4.54:1 holds, as it does for `&.quiet`, which is the same selector.
   - Seen: 4.29:1, and "There are no text and background pairs to measure."

5. **So does one that has a color in `@scope`.**
   - Input: `.card{background:#fff} @scope (.card){ :scope{color:#767676} }` and `P`
   - Right: 4.54:1 holds, since every `.card` gets both colors, whatever the HTML.
   - Seen: 4.29:1, and no pair is listed. The same goes for `&` in place of `:scope`, for `.a{color:#767676} @scope (.a){ background:#fff }`, and for the likely pair in `@scope (.c){ :scope{background:#fff} p{color:#767676} }`.

6. **Text on `background: currentColor` isn't protected.**
   - Input: `.badge{color:#767676;background:currentColor} .badge span{color:#fff}` and `P`
   - Right: white on #767676 is a likely pair, so it keeps 4.5:1, or else is listed as not measured and kept exactly.
   - Seen: the badge becomes #7a7a7a, at 4.29:1, and the pair is in neither list. The declared pair in `.a{color:#767676;background:currentColor;-webkit-text-fill-color:#fff}` drops too.

7. **After a join, a card gives a contrast that's no longer true.**
   - Input: `.a{color:#626262;background:#e0e0e0} .b{color:#666;fill:#666} .z{fill:#f8f8f8}`. Mark #666666 exact, and join #e0e0e0 to `gray-25`.
   - Right: #666666 would now have 5.4:1 in `.a`, so the card shouldn't say that it would fail.
   - Seen: the card of #626262 still says "Not merged into --gray-550: the contrast of .a would fall to 4.34", while the same card offers that join with no objection.

### For the owner to decide

I saw each of these. They lie in gaps that README.md or the claims leave, and could hurt a user.
- **A join has no bound where a pair wasn't found.** In `body{background:#fff} body.dark{background:#111} a{color:#888} h2{color:#222}`, `a` isn't paired with the dark page. So #888888 is offered a join to #222222 with no warning, which would take links there from 5.3:1 to 1.2:1. Ordinary merges drop that kind of pair too, by less (4.56 to 4.24).
- **A join can make readable text vanish, if it was under the setting.** In `body{background:#fff} .hint{color:#888}`, joining #888888 to `white` goes from 3.54:1 to 1.00:1. The offer doesn't mention contrast, and the summary says "0 dropped below it". Should the offer say what becomes of a pair that already failed?
- **Error and warning can share a name unless he locks them himself.** No meaning is guessed through a variable, as in `:root{--a:#c0392b;--b:#c43c2c} .error{color:var(--a)} .warning{color:var(--b)}`, or from `.alertError` and `.alertWarning`. Both become `--red-550`.
- **Another file's variable is measured by its fallback.** `.a{color:var(--text,#000);background:#fff}` is reported as passing, and its white may merge into #f6f6f6. If `--text` is #767676, that's 4.54:1 to 4.20:1. README.md says that a pair that rests on another file's variable is kept exactly.
- **Two more kinds of text aren't paired:** gradient text made with `background-clip: text`, and a color from `@keyframes` on its element's background.
- **An offer that has gone leaves its typing behind.** Type each of two groups' names into the other, and take one offer. The card that's left still says that another group has the name, and clicking in and out of its field renames it.

## 2027-01-08, a second look, of b28be48

*Since fixed: bug 1, the cases of bug 3 that have no opacity, and the gaps about 7:1 and `#0000`.*

The code hasn't changed, so the bugs above still stand. I drove the released page in Chromium, and looked at locks, see-through colors, gradients, variables at scale and the page's own output. These held:
- Five real pages of the Node and Rust docs, with their HTML and in each theme. No text dropped below 4.5:1 at the starting settings. At tolerance 15 some did on two pages, to 4.40:1 at worst, and I didn't trace why.
- Some 11,900 garbled stylesheets, with no panic.
- A byte-order mark, CRLF and a NUL, through a reload and an edit.
- Each tab left open while another browser tab replaced the stylesheet, and each at 360 pixels wide.
- Pasting and typing in 18,000 lines, and each tab and the report on a minified file and one of 1.2 MB.

All that follows is at the starting settings, and `P` is as above.

### Bugs, worst first

1. **Adding one color to a lock lets error and warning share a name later.**
   - Input: open `.error{color:#c0392b} .flag{color:#e00090}`. In Locks, add #e00090 to error. Then open `.error{color:#c43c2c} .warning{color:#c0392b}`.
   - Right: `--error-550` and `--warning-550`, which is what comes out without the step in Locks. He chose nothing for #c0392b, so its meaning is still to be guessed from its selectors.
   - Seen: both rules get `--error-550`, and Locks lists #c0392b as an error. The same happens if the first stylesheet gains `.warning{color:#c0392b} .error-text{color:#c43c2c}`: all three rules share that name.

2. **A rainbow gradient becomes one flat color, with no warning.**
   - Input: `.a{background:linear-gradient(to right in hsl increasing hue,hsl(0 80% 50%),hsl(359 80% 50%))}`
   - Right: it still runs through green, cyan and purple. The page says that a change will be "visible side by side" at most.
   - Seen: the stops merge, at "ΔE 0.7", and Chromium paints it #e61919 from end to end, where the middle was #19e5e5. No hue warning or lost difference is counted. `in oklch increasing hue` from `oklch(0.7 0.1 0)` to `oklch(0.7 0.1 359)` goes flat too.

3. **A see-through color loses its tint with no hue warning, even if it's locked as error.**
   - Input: `.error{box-shadow:0 0 0 4px rgba(220,53,69,.04)} .p{fill:rgba(220,53,69,0);stroke:rgba(220,53,69,0)}`
   - Right: the merge is refused. README.md says that removing a tint or halving the chroma gets a warning, and the page says that "a color with a meaning keeps its hue".
   - Seen: the red ring becomes #dc354500, which paints nothing, and Hue warnings has no count. An error's `background:rgba(220,53,69,.06)` likewise merges into a more used `rgba(220,53,69,.025)`. Written as they look on white, #fdf3f4 and #fefafa, those two are kept apart for their hue.
   - It errs the other way too: `rgba(255,0,0,0)` merging into `rgba(255,255,255,0)` is warned of as losing "its tint of red", though neither can be seen.

4. **A declared pair drops below 4.5:1 if the wider selector tests an attribute.**
   - Input: `[class*="btn-"]{background:#fff} .btn-quiet{color:#767676}` and `P`
   - Right: 4.54:1 holds. Every `.btn-quiet` gets both colors, whatever the HTML, and README.md counts wider rules.
   - Seen: 4.29:1, and "There are no text and background pairs to measure." So too with `[type]` and `[type=text]`, and with `a:any-link` and `a:link`.

5. **So does text on the page, if the page is written `html body`.**
   - Input: `html body{background:#fff} p{color:#767676}` and `P`
   - Right: 4.54:1 holds, as it does with plain `body`. README.md says that a likely pair takes a color from the page, and is protected.
   - Seen: 4.29:1, and no pair is listed. The same goes for `html>body`, and for `html body{color:#767676} .box{background:#fff}`.

6. **So does a rule's own pair, if a color comes from `@function`.**
   - Input: `:root{--g:#767676} @function --ink(){result:var(--g)} .a{color:--ink();background:#fff}` and `P`
   - Right: it's measured, or else listed as a calculation and kept exactly.
   - Seen: Chromium paints 4.54:1 before and 4.29:1 after, and the pair is in neither list.

7. **A gradient's stop with a `none` channel is repainted, while its card says "unchanged".**
   - Input: `.a{background:linear-gradient(to right in oklch,oklch(0.7 none none),oklch(0.6 0.12 200))}`
   - Right: it looks as it did, since nothing was merged. That stop takes its chroma and hue from the next one.
   - Seen: the left end goes from teal #00b4bb to gray #9d9e9e, with no warning. The stop is converted at tolerance 0 too.

8. **Components that each set and use the same variables freeze the page for over a minute.**
   - Input: 1,000 lines (93 KB, 201 colors) of `.c1{--fg:#fff;--bg:X;color:var(--fg);background:var(--bg)} .c1:hover{--bg:Y}`, with a new class on each. X and Y go round 200 colors.
   - Right: seconds. With the colors written straight into the rules, it takes 1 s and gives the same counts of names and pairs.
   - Seen: 77 s to open, and 79 s again on a reload, since the stylesheet is saved. 500 lines take over 25 s.

### For the owner to decide

I saw each of these too.
- **Choosing 7:1 gives up 4.5:1.** In the sample, four declared pairs that met 4.5:1 then fall below it, such as `.breadcrumb` from 4.56 to 4.07. They're listed as "Already failed", and the summary says "0 dropped below it". That's the spec's rule, but the stricter setting makes that text worse. Should the lower levels hold too?
- **`#0000` is merged, though `transparent` isn't.** Minifiers write one for the other. In `.card{box-shadow:0 1px 2px #0000000d} .a{border:1px solid #0000} .b{border:1px solid #0000}`, the shadow vanishes. So does Tailwind's `shadow-sm`. Where the shadow's color is used more, clear borders and backgrounds turn gray. It's within the tolerance, and only Review and the report tell of the opacity.
- **Text isn't paired with its box's states.** In `.card{background:#fff} .card.on{background:#f0f0f0} .card p{color:#6c6c6c} .p{fill:#737373;stroke:#737373}`, text in `.card.on` goes from 4.60:1 to 4.16:1, and the report has only "Passes". `.card:hover` is the same. Nor is `a:link`'s color paired with `a:hover`'s background.
- **The report can say "Passes" of text that doesn't.** `opacity` is left out: `.a{color:#000;background:#fff;opacity:.55} .p{fill:#111;stroke:#111}` goes from 4.75:1 to 4.16:1, and is reported as 21.00 to 18.88. So is a gradient's middle: #767676 on `linear-gradient(#000,#fff)` passes at both stops, and vanishes between them.
- **Converting the new stylesheet again adds a second palette.** Each name then points to another, as in `--white: var(--white-2)`, and groups merge further (45 to 43 in the sample). Meanings can be lost on the way: `.error{color:#c0392b} .warning{color:#c43c2c}`, named `stop` and `careful`, both end as `--careful-2`.
- **Clearing a group's name clears a hidden one too.** Name #333333 `ink` and #444444 `soft`, raise the tolerance to 6.5, clear `ink`, and go back to 4. `soft` is gone, though it wasn't shown when he cleared the field.
- **A variable that isn't used in the file is taken for a color.** `--font-title:Tomato` and `--animation:snow` become palette colors, which would break a script or an inline style that reads them.
- **Dropping two files opens the first, and says nothing of the second.**
