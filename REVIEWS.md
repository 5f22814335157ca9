# Reviews

## 2027-01-08, of 738c433

I drove the released page in Chromium, and had Chromium paint some 60 odd stylesheets before and after. These held:
- The ticket's cases, with the offer and Take back on a phone.
- 160 random attempts to join, on the sample and three real stylesheets. Each of the 38 that were made changed only its own group. The CSS was the same after a reload, and was the original once all were taken back.
- Escape, Undo, two tabs, and a file too large to save, which the page says.
- Speed, with 4,000 rules, 2,000 colors, 32 themes or 40,000 pairs. Each opened in under 4 s.

All that follows is at the starting settings. `P` stands for `.p{fill:#7a7a7a;stroke:#7a7a7a;caret-color:#7a7a7a}`, a more used gray for #767676 to merge into.

### Bugs, worst first

1. **A color made with `from` changes its hue and loses its contrast, with no warning.**
   - Input: `:root{--base:hsl(220 10% 98%)} .a{color:hsl(from var(--base) h 80% 45%);background:#fff}`
   - Right: the text stays blue #1754cf, at 6.55:1. README.md says that the colors of a pair that can't be measured are kept exactly.
   - Seen: `--base` becomes #f9fafa, and Chromium paints the text cyan #17cfcf, at **1.93:1**. The report lists `.a` under "Not measured, so kept exactly". Likewise `oklch(from var(--base) 0.55 0.15 h)` on a base of `oklch(0.97 0 150)` goes from green to red.
   - A merge does it too. In `:root{--tint:#f4f6f8} .a{border:1px solid hsl(from var(--tint) h 80% 40%)} .p{fill:#f6f6f6;stroke:#f6f6f6}`, the border goes from blue #1466b8 to red #b81414. Hue warnings has no count, though this is the very change that the designer can't see.

2. **Using a name in a second stylesheet erases it from the first.**
   - Input: open `.a{color:#333}`, and name #333333 `text`. Open `.a{color:#eee}`, and name #eeeeee `text`. Open the first again.
   - Right: #333333 is still `--text`. README.md says that names "are kept while another stylesheet is open", and the page says "Your names and locks stay" as it replaces the file.
   - Seen: it's `--gray-800`, with no warning at any step. Someone who gives a light and a dark theme the same names loses each one from the first.

3. **A declared pair drops below 4.5:1 if its rule is nested in a list of selectors.**
   - Input: `.btn,button{ &:enabled{color:#767676} } button:enabled{color:#000;background:#fff}` and `P`
   - Right: Chromium paints a `<button>` #767676 on white, at 4.54:1, so that has to hold. README.md says that declarations win as they do in a browser.
   - Seen: the text becomes #7a7a7a, at 4.29:1. The report has only black on white, and says "0 dropped below it". `.a,#b{ &.on{color:#767676} } .a.on{color:#000;background:#fff}` fails too, though it's protected when written as `:is(.a,#b).on`.

4. **So does one whose `&` follows a class, inside a tag's rule.**
   - Input: `button{background:#fff; .quiet&{color:#767676} }` and `P`
   - Right: 4.54:1 holds, as it does for `&.quiet`, which is the same selector.
   - Seen: 4.29:1, and "There are no text and background pairs to measure."

5. **So does one that has a color in `@scope`.**
   - Input: `.card{background:#fff} @scope (.card){ :scope{color:#767676} }` and `P`
   - Right: 4.54:1 holds, since every `.card` gets both colors, whatever the HTML.
   - Seen: 4.29:1, and no pair is listed. The same goes for `&` in place of `:scope`, for `.a{color:#767676} @scope (.a){ background:#fff }`, and for the likely pair in `@scope (.c){ :scope{background:#fff} p{color:#767676} }`.

6. **Text on `background: currentColor` isn't protected.**
   - Input: `.badge{color:#767676;background:currentColor} .badge span{color:#fff}` and `P`
   - Right: white on #767676 is a likely pair, so it keeps 4.5:1, or else is listed as not measured and kept exactly.
   - Seen: the badge becomes #7a7a7a, at 4.29:1, and the pair is in neither list. The declared pair in `.a{color:#767676;background:currentColor;-webkit-text-fill-color:#fff}` drops too.

7. **After a join, a card gives a contrast that's no longer true.**
   - Input: `.a{color:#626262;background:#e0e0e0} .b{color:#666;fill:#666} .z{fill:#f8f8f8}`. Mark #666666 exact, and join #e0e0e0 to `gray-25`.
   - Right: #666666 would now have 5.4:1 in `.a`, so the card shouldn't say that it would fail.
   - Seen: the card of #626262 still says "Not merged into --gray-550: the contrast of .a would fall to 4.34", while the same card offers that join with no objection.

### For the owner to decide

I saw each of these. They lie in gaps that README.md or the claims leave, and could hurt a user.
- **A join has no bound where a pair wasn't found.** In `body{background:#fff} body.dark{background:#111} a{color:#888} h2{color:#222}`, `a` isn't paired with the dark page. So #888888 is offered a join to #222222 with no warning, which would take links there from 5.3:1 to 1.2:1. Ordinary merges drop that kind of pair too, by less (4.56 to 4.24).
- **A join can make readable text vanish, if it was under the setting.** In `body{background:#fff} .hint{color:#888}`, joining #888888 to `white` goes from 3.54:1 to 1.00:1. The offer doesn't mention contrast, and the summary says "0 dropped below it". Should the offer say what becomes of a pair that already failed?
- **Error and warning can share a name unless he locks them himself.** No meaning is guessed through a variable, as in `:root{--a:#c0392b;--b:#c43c2c} .error{color:var(--a)} .warning{color:var(--b)}`, or from `.alertError` and `.alertWarning`. Both become `--red-550`.
- **Another file's variable is measured by its fallback.** `.a{color:var(--text,#000);background:#fff}` is reported as passing, and its white may merge into #f6f6f6. If `--text` is #767676, that's 4.54:1 to 4.20:1. README.md says that a pair that rests on another file's variable is kept exactly.
- **Two more kinds of text aren't paired:** gradient text made with `background-clip: text`, and a color from `@keyframes` on its element's background.
- **An offer that has gone leaves its typing behind.** Type each of two groups' names into the other, and take one offer. The card that's left still says that another group has the name, and clicking in and out of its field renames it.
