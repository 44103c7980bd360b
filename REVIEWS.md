# Reviews

## 8 January 2027, at 2a03d80

Two bugs, both in rare cases. Neither makes a declaration false, and no proved rule broke.

### What I tried

All of it was on the built page, in Chromium.

- 60 random drafts of the catalog's components, with random grids and records, against a separate model:
  every No, every row, whether it can be finished, and the lines gained, lost and in doubt. All agreed.
- Offers: by name, from a copied game, while another tab edits or deletes the first game, after
  forgetting a record, with a double click and with Enter held down.
- Finishing twice, withdrawing, and deleting a game and getting it back from its backup.
- Backups that are opened twice, cut short, empty, doubled, reformatted or edited, and damaged storage.
- Odd versions and names, and a declaration of 312 rows on screen and downloaded.
- Full storage (some 900 releases), in one tab and in two. Nothing was lost without a warning, and the
  page opened in 1.3 seconds.

### Bugs

**1. If much is stored and it can't be read, it can't be downloaded or deleted, and nothing can be saved
again.**

- Input: 12 games of 45 releases, with 8 catalog components each, which is 3.1 million characters. Cut the
  last 20 off the `studio` entry in local storage, and reload. Open a good backup, as the warning advises,
  and reload again.
- Right answer: README.md says "Whatever was kept has a warning, with buttons to download or delete it."
  The studio should be able to get its text out, and to go on from its backups.
- What it did: the buttons never appear. Opening the backup, and any other change, gives "This browser
  couldn't save your latest changes", and each reload is back at the sample. The text is still stored, but
  the page has no way to get it out or to clear it. With 9 such games (2.3 million characters) the buttons
  do appear, though only once something has been changed.

**2. A finished release's changes can say "No longer collected by Gió Ads, but collected by Gió Ads".**

- Input: add Gió Ads 4.1, record ad activity for advertising, shared abroad with Fog Ltd, and finish 1.0.
  Remove Gió Ads and delete it. Add Gió Ads 4.2, record the same line, and finish 1.1. Read its changes.
- Right answer: README.md has the second Gió Ads as a new component. But this list is made to be handed
  on, so it shouldn't contradict itself: it has to tell the two apart, or leave the sentence out.
- What it did: that sentence is under "Still declared", followed by "Gió Ads, Turned off for everyone" and
  "Gió Ads, Turned on for everyone". Neither version is named.

### For the owner to decide

These follow README.md, or it doesn't rule them out, but each could hurt. I saw each one, and the worst are
first.

1. **Should a game have to list its own code?** A new game doesn't list "Our own code", so its being unknown
   blocks nothing. "New game", "Fill the blanks" and "Finish declaration" give "This game collects no player
   data", though nobody has recorded anything.
2. **Should an offer name the component that it was recorded for?** Names are matched without accents, which
   in Vietnamese tell words apart. A record that Mây Ads 1.0 collects nothing is offered for Máy Ads 1.0, and
   nothing on the card shows that it was made for another name.
3. **Should a name that's close to a catalog company's get a warning?** "Carp Networks Ltd", shared in
   Vietnam, is finished with a No to "shared with a company abroad". "Carp Networks" with a Cyrillic C is
   also accepted as being in Vietnam.
4. **Should the studio's own companies be compared by how they read?** Retyping "Công ty Gió" with the other
   encoding of its accents, as Vietnamese keyboards can, lists a line as gained and the same line as lost. If
   two records differ in that way, the declaration has the same row twice. It can also have that company both
   in Vietnam and abroad.
5. **Should the changes say "No longer collected" while a new component is unknown?** Swap Đom Đóm Crashes
   for Sương Mù Replay, and the draft lists device ID and crash data there, and three answers as "From Yes to
   No". A remark above does say that the list may still change.
6. **Should an export carry the warning that its release leaves something out?** With one of Carp Networks'
   lines cut from a backup, the Releases screen warns of it, but the downloaded declaration doesn't.
7. **What should a studio do once storage is full?** The page warns, but doesn't say how to make room, and
   a reload drops the unsaved release without asking. Deleting a game in the same tab saves it. Deleting one
   in a second tab doesn't, and the first tab goes on failing to save.
8. **Should a record's form outlast a change in another tab?** If that tab removes the component, the form
   closes and what was typed is gone, even after Undo.
