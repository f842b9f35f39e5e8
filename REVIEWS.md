# Reviews

## 2027-01-08, at 35e96b8

I found one bug, and no way to break the brief's three rules.

### What I tried

All of it was on the served page in Chromium, with mouse, keyboard and emulated touch.

- **Figures.** On 200 random plans, with incidents, last resorts and amounts up to the limits, all
  5,837 CSV rows matched a separate model. So did "Worst case", "Holds to", the verdict and the loads
  that I sampled.
- **Suggestions** on the example, on about 150 small plans and on the largest (about a second).
- **Entries:** Indian commas and digits, figures out of range, shares against locks, a typed share
  followed by other controls, a double click, Undo and Redo, and names with markup or formulas.
- **Files:** empty, cut short, doubled, with a byte-order mark, breaking a rule, and opened twice.
- **Storage:** full, damaged, and changed by a second tab behind open forms and questions.

### Bugs

**1. A typed share overrides a slider that's moved after it, so Save keeps shares that weren't shown.**

- **Input.** On a touch screen (390 wide), open the example's Last Diwali. Type 70 as Kaveri's card
  share, and don't press Enter. Drag Narmada's card slider to 50, and tap Save.
- **Right answer.** Kaveri, Narmada and Teesta have 44/50/6, as they do if Enter is pressed after the
  70. Narmada was moved last and nothing is locked. README.md says that a share that's moved goes
  where it's put, and that shares add up to 100%.
- **What it did.** After the drag the fields read 70/50/12, which is 132%, while the plan had
  38/50/12. Save then stored **70/24/6**, with no message, and that's what a reload shows.
- **With a mouse,** type the 70 and then click the middle of Narmada's slider. It gives 70/24/6 at
  once, and Undo goes to 38/50/12. Or type 20 and click Kaveri's own slider at 84, and it stays at 20.

### For the owner to decide

These follow README.md, but could mislead someone. The small plans have no wallet payments.

1. **A suggestion can use up a split's margin, and its message doesn't say so.** It looks only at the
   traffic level shown. "Lower fees" on Spread wide takes "Holds to" from 120% to 100%, and says
   "These shares survive every outage."
2. **A suggestion can break an outage that was safe,** since it goes by the total turned away. Take
   4,000 card and 4,000 bank payments, with A (capacity 4,000, both types), B (11,000, card) and
   C (3,000, bank). A succeeds 93% of the time, and the others 92%. Card shares are 0/100/0, and bank
   20/0/80. "Complete more" cuts the total from 5,000 to 2,040, but "C down" goes from none to 40.
3. **"Survives" only means that nobody is turned away.** Add an incident to the example in which every
   gateway's success falls 100 points. Spread wide "Survives every outage and counted incident" and
   holds to 120%, though its worst case is 0.
4. **More capacity can turn more away.** Take 6,000 card and 9,000 bank payments, with A (5,000,
   both), B (3,000, card), C (4,000, bank), D (6,000, both) and E (3,000, bank). Card shares are
   10/50/0/40/0, and bank 40/0/10/20/30. "A down" turns nobody away, but with B at 3,001 it turns
   away 249. Does your router spill in rounds like this?
5. **A swamped gateway keeps no room for a type that has nowhere else to go.** Take 5,000 card and
   5,000 bank payments, with A (10,000, both), B (6,000, both) and C (10,000, bank). Card shares are
   50/50/0, and bank 0/90/10. "A down" turns away 2,858 cards, while B carries 3,858 bank payments
   that C has room for. Would your router do that?
6. **A damaged saved plan can't be got back from the page.** It warns, and shows the example. At the
   next change the warning goes, and the old text is kept only under the storage key "plan.unread".
