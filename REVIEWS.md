# Reviews

## 2027-01-08, at 35e96b8

I found one bug, and no way to break the brief's three rules.

### What I tried

All of it was on the served page in Chromium, with mouse, keyboard and emulated touch.

- **Figures.** On 200 random plans, with incidents, last resorts and amounts up to the limits, all
  5,837 CSV rows matched a separate model. So did "Worst case", "Holds to", the verdict and the loads
  that I sampled.
- **Suggestions** on the example, on about 150 small plans and on the largest (about a second).
- **Entries:** Indian commas and digits, figures out of range, shares against locks, a typed share
  followed by other controls, a double click, Undo and Redo, and names with markup or formulas.
- **Files:** empty, cut short, doubled, with a byte-order mark, breaking a rule, and opened twice.
- **Storage:** full, damaged, and changed by a second tab behind open forms and questions.

### Bugs

**1. A typed share overrides a slider that's moved after it, so Save keeps shares that weren't shown.**

- **Input.** On a touch screen (390 wide), open the example's Last Diwali. Type 70 as Kaveri's card
  share, and don't press Enter. Drag Narmada's card slider to 50, and tap Save.
- **Right answer.** Kaveri, Narmada and Teesta have 44/50/6, as they do if Enter is pressed after the
  70. Narmada was moved last and nothing is locked. README.md says that a share that's moved goes
  where it's put, and that shares add up to 100%.
- **What it did.** After the drag the fields read 70/50/12, which is 132%, while the plan had
  38/50/12. Save then stored **70/24/6**, with no message, and that's what a reload shows.
- **With a mouse,** type the 70 and then click the middle of Narmada's slider. It gives 70/24/6 at
  once, and Undo goes to 38/50/12. Or type 20 and click Kaveri's own slider at 84, and it stays at 20.

### For the owner to decide

These follow README.md, but could mislead someone. The small plans have no wallet payments.

1. **A suggestion can use up a split's margin, and its message doesn't say so.** It looks only at the
   traffic level shown. "Lower fees" on Spread wide takes "Holds to" from 120% to 100%, and says
   "These shares survive every outage."
2. **A suggestion can break an outage that was safe,** since it goes by the total turned away. Take
   4,000 card and 4,000 bank payments, with A (capacity 4,000, both types), B (11,000, card) and
   C (3,000, bank). A succeeds 93% of the time, and the others 92%. Card shares are 0/100/0, and bank
   20/0/80. "Complete more" cuts the total from 5,000 to 2,040, but "C down" goes from none to 40.
3. **"Survives" only means that nobody is turned away.** Add an incident to the example in which every
   gateway's success falls 100 points. Spread wide "Survives every outage and counted incident" and
   holds to 120%, though its worst case is 0.
4. **More capacity can turn more away.** Take 6,000 card and 9,000 bank payments, with A (5,000,
   both), B (3,000, card), C (4,000, bank), D (6,000, both) and E (3,000, bank). Card shares are
   10/50/0/40/0, and bank 40/0/10/20/30. "A down" turns nobody away, but with B at 3,001 it turns
   away 249. Does your router spill in rounds like this?
5. **A swamped gateway keeps no room for a type that has nowhere else to go.** Take 5,000 card and
   5,000 bank payments, with A (10,000, both), B (6,000, both) and C (10,000, bank). Card shares are
   50/50/0, and bank 0/90/10. "A down" turns away 2,858 cards, while B carries 3,858 bank payments
   that C has room for. Would your router do that?
6. **A damaged saved plan can't be got back from the page.** It warns, and shows the example. At the
   next change the warning goes, and the old text is kept only under the storage key "plan.unread".

## 2027-01-08, at 712ce24

A second review, of what the one above left out. I found three bugs, none of which gives a wrong
figure. The code hasn't changed since that review, so its bug is still open, and is worse than these.

### What I tried

All of it was on the served page in Chromium, with mouse, keyboard and emulated touch.

- **Random use.** 3,600 random clicks and entries in 12 sessions, half of them with two tabs, and with
  names such as `__proto__`, emoji and Arabic. Nothing panicked, and the shares shown were always
  those stored. Each session's last table matched a fresh load's, and with one tab, Undo led back to
  the example.
- **Browser languages.** Decimal commas and grouped digits in seven of them. None was misread.
- **Controls:** a typed share followed by a tab, a lock or a cell of the table; sliders by keyboard and
  under a swipe; Ctrl+Z in fields and forms; a bad figure in a field that's disabled and enabled again.
- **Suggestions** where one gateway is worse in every way, and from four starts on each of 70 small
  plans that have the capacity for every outage.
- **The largest plan,** sorted, in dark mode and 320 wide. Older and hand-edited files.
- **Storage** that's blocked, cleared or still full after its warning, and a long history of Undo.

### Bugs

**1. After a typed share, a cell of the table opens the wrong split.**

- **Input.** In the example's Last Diwali, type 70 as Kaveri's card share, and don't press Enter.
  Scroll to the table, and click Spread wide's "Kaveri down" cell, which reads 1,12,683.
- **Right answer.** Spread wide opens, with "All placed", as it does if Enter is pressed after the 70.
  The table says "Pick a cell to see what happened."
- **What it did.** It opened **Low fees**, with 34,000 turned away, so the sliders and Save then act on
  that split. Clicking Low fees' cell instead opens Last Diwali's unsaved shares. It's the same with a
  mouse and by touch.

**2. Undo stops after 200 changes, and nothing says so.**

- **Input.** In the example, rename Kaveri to Mine. Make 200 more changes (I clicked a lock), and
  then press Undo until it's disabled.
- **Right answer.** The name is Kaveri again. README.md says that changes can be undone until you
  reload, or another tab changes the plan. The questions before deleting or replacing say that Undo
  lasts until you leave the page. If the limit is wanted, they should give it.
- **What it did.** It undid 200 changes, and the name stayed Mine.

**3. A form that another tab closed opens again by itself.**

- **Input.** Open the example in two tabs, and Kaveri's form in the first. In the second, rename Kaveri
  to K2, which closes the first tab's form. Then press Undo in the second, or go back to the example
  in the first.
- **Right answer.** The form stays closed, since nobody has asked for it again.
- **What it did.** "Change Kaveri" opened over the first tab's page. A split's Rename form does the
  same after the other tab's Undo.

### For the owner to decide

The small plans have no wallet payments.

1. **"Lower fees" can prefer a gateway because it fails more payments.** Cards cost more than bank
   payments, so failing them lowers the average fee. Take 42,000 cards of ₹2,400 and 60,000 bank
   payments, with A and B, each of capacity 2,00,000, and shares of 99/1 for both types. A's cards
   succeed 95% of the time for 1.9%, and B's 85% for 2%. A's bank payments succeed 95% for ₹2, and B's
   90% for ₹3. "Lower fees" moves 99% of cards to B, which is **both dearer and less reliable**. In
   normal running 4,116 fewer complete each minute, and the message says only "These shares survive
   every outage." It meets README.md's measure (₹19.96 falls to ₹19.73), but is that what you want?
2. **"Replace your plan" also replaces work done while its question was open,** as README.md admits.
   With a changed plan, click "Go back to the example" in one tab, save a new split in another, and
   say yes in the first. The split goes, and the second tab has no message and no Undo. Only the
   first tab's Undo brings it back.
3. **Scrolling on a phone can change a share.** At 390 wide, swipe up from near the right end of
   Kaveri's bank slider in the example. The page scrolls, and the unsaved bank shares go from 45/25/30
   to 95/2/3. That's with emulated touch, so try it on a real phone.
4. **The warning that storage is full doesn't come back once it's dismissed.** A split saved after
   that looks saved, and is gone after a reload.
5. **A suggestion can miss shares that survive,** as README.md admits, though seldom: on one of my 70
   plans, from one start. Take 5,000 card and 8,000 bank payments, with A (7,000, both types),
   B (12,000, bank), C (3,000, both) and D (3,000, card), all at 90% and ₹1. From card 50/0/40/10 and
   bank 20/10/70/0, both buttons stop at 54 turned away, and then say "No better shares were found."
   Card 39/0/1/60 and bank 1/98/1/0 survive.
