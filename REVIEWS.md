# Reviews

## 8 January 2027, at 2a03d80

Two bugs, both in rare cases. Neither makes a declaration false, and no proved rule broke.

### What I tried

All of it was on the built page, in Chromium.

- 60 random drafts of the catalog's components, with random grids and records, against a separate model:
  every No, every row, whether it can be finished, and the lines gained, lost and in doubt. All agreed.
- Offers: by name, from a copied game, while another tab edits or deletes the first game, after
  forgetting a record, with a double click and with Enter held down.
- Finishing twice, withdrawing, and deleting a game and getting it back from its backup.
- Backups that are opened twice, cut short, empty, doubled, reformatted or edited, and damaged storage.
- Odd versions and names, and a declaration of 312 rows on screen and downloaded.
- Full storage (some 900 releases), in one tab and in two. Nothing was lost without a warning, and the
  page opened in 1.3 seconds.

### Bugs

**1. If much is stored and it can't be read, it can't be downloaded or deleted, and nothing can be saved
again.**

- Input: 12 games of 45 releases, with 8 catalog components each, which is 3.1 million characters. Cut the
  last 20 off the `studio` entry in local storage, and reload. Open a good backup, as the warning advises,
  and reload again.
- Right answer: README.md says "Whatever was kept has a warning, with buttons to download or delete it."
  The studio should be able to get its text out, and to go on from its backups.
- What it did: the buttons never appear. Opening the backup, and any other change, gives "This browser
  couldn't save your latest changes", and each reload is back at the sample. The text is still stored, but
  the page has no way to get it out or to clear it. With 9 such games (2.3 million characters) the buttons
  do appear, though only once something has been changed.

**2. A finished release's changes can say "No longer collected by Gió Ads, but collected by Gió Ads".**

- Input: add Gió Ads 4.1, record ad activity for advertising, shared abroad with Fog Ltd, and finish 1.0.
  Remove Gió Ads and delete it. Add Gió Ads 4.2, record the same line, and finish 1.1. Read its changes.
- Right answer: README.md has the second Gió Ads as a new component. But this list is made to be handed
  on, so it shouldn't contradict itself: it has to tell the two apart, or leave the sentence out.
- What it did: that sentence is under "Still declared", followed by "Gió Ads, Turned off for everyone" and
  "Gió Ads, Turned on for everyone". Neither version is named.

### For the owner to decide

These follow README.md, or it doesn't rule them out, but each could hurt. I saw each one, and the worst are
first.

1. **Should a game have to list its own code?** A new game doesn't list "Our own code", so its being unknown
   blocks nothing. "New game", "Fill the blanks" and "Finish declaration" give "This game collects no player
   data", though nobody has recorded anything.
2. **Should an offer name the component that it was recorded for?** Names are matched without accents, which
   in Vietnamese tell words apart. A record that Mây Ads 1.0 collects nothing is offered for Máy Ads 1.0, and
   nothing on the card shows that it was made for another name.
3. **Should a name that's close to a catalog company's get a warning?** "Carp Networks Ltd", shared in
   Vietnam, is finished with a No to "shared with a company abroad". "Carp Networks" with a Cyrillic C is
   also accepted as being in Vietnam.
4. **Should the studio's own companies be compared by how they read?** Retyping "Công ty Gió" with the other
   encoding of its accents, as Vietnamese keyboards can, lists a line as gained and the same line as lost. If
   two records differ in that way, the declaration has the same row twice. It can also have that company both
   in Vietnam and abroad.
5. **Should the changes say "No longer collected" while a new component is unknown?** Swap Đom Đóm Crashes
   for Sương Mù Replay, and the draft lists device ID and crash data there, and three answers as "From Yes to
   No". A remark above does say that the list may still change.
6. **Should an export carry the warning that its release leaves something out?** With one of Carp Networks'
   lines cut from a backup, the Releases screen warns of it, but the downloaded declaration doesn't.
7. **What should a studio do once storage is full?** The page warns, but doesn't say how to make room, and
   a reload drops the unsaved release without asking. Deleting a game in the same tab saves it. Deleting one
   in a second tab doesn't, and the first tab goes on failing to save.
8. **Should a record's form outlast a change in another tab?** If that tab removes the component, the form
   closes and what was typed is gone, even after Undo.

## 8 January 2027, a second review, at 472f5a8

One small bug, in the advice on an answer. No declaration was false, and no proved rule broke. The code hasn't
changed since the review above, so its bugs and questions are still open.

### What I tried

I looked where that review didn't. All of it was on the built page, in Chromium.

- 18 random histories of *added* components, some 790 steps in all, made with the page's own controls: records,
  grids, updates, renames, deletions, finishing, withdrawing and reloads. After each step, a separate model
  checked the rows, every part of the changes, each answer's verdict and whether it can be finished. At the
  end, 69 releases still read as they did when they were finished. All agreed.
- Printing to PDF, with a declaration of three pages, its changes, and a web address in a company's name.
- Back and repeated Escape on a half-filled record, and removing a line or an option that isn't the last.
- A second tab deleting the component or the game while the first has a form, a question or an Undo open. Also
  a frozen tab, one that's returned to by Back, and storage that's blocked.
- Three time zones, composing Vietnamese in the version field, and odd versions in addresses and file names.
- A menu of 40 games, in windows down to 320 pixels wide or 325 high.
- 40 added components with 1,600 recorded lines. The slowest press took 1.5 seconds.

### Bugs

**1. The page says that an answer "was true with" a component that the game has never had.**

- Input: in the sample, remove Cổng Làng ID and Sương Mù Replay. Make a new game, Chè Match, starting with the
  sample's components. Answer Yes to "Is email address collected?".
- Right answer: the Yes is unsupported, and no component is named. Chè Match has no releases, has never listed
  Cổng Làng ID, and has never collected an email address.
- What it did: the questionnaire and the overview both say "It was true with Cổng Làng ID, but isn't any more.
  Answer No, or…". So a producer who answered Yes because the game's own code asks for an email is given a false
  reason to answer No.
- It also happens without a copy. In a new game, add Bạn Bè Connect, turn it off, tick its Friends leaderboard,
  and answer Yes to "Is friends list collected?". It "was true with Bạn Bè Connect", though that option never ran.

### For the owner to decide

I saw each one, and the worst are first. The numbers go on from the list above.

9. **Should an option that looks off for children come on for them by itself?** In Sen Ads, tick Personalized ads
   for all, and untick the children of Showing ads. Untick every box of Personalized ads that's left, so that it
   has no ticks. Later, tick the children of Showing ads again: Personalized ads is now on, for children alone.
   "Turn off for these players" leaves the same hidden ticks. An earlier No is then contradicted, as it should be.
10. **Should a company's name be allowed to end in "(outside Vietnam)"?** Cards and declarations show companies that
    way, so it can get pasted. "Fog Ltd (outside Vietnam)", shared in Vietnam, is finished with a row that reads
    just like one for a company abroad, and with a No to "shared with a company abroad".
11. **Should a draft's changes say that they're a draft when printed?** A draft has no Print button, but the
    browser's own printing works. Its declaration then says "Draft, not for publication". Its changes are headed
    like a finished release's, and never say "draft", even while answers are contradicted.
12. **Should dropping several backups open them all?** A backup has one game, so a studio that's restoring has
    many. Drop three on "Open a backup", and it says "Opened Game A." and closes, with no word of the other two.
13. **How should a company be recorded whose name differs from a catalog company's only in its accents?** "Sến
    Media", shared abroad, is refused because "the catalog has Sen Media in Vietnam". It can be saved only with
    the wrong country, or under an altered name.
14. **Should a component that was off come back on?** Turn Sen Ads off, remove it and add it again, and it's on
    for everyone. README.md says that it "has its old settings", which is so only of its grids and records.
15. **Does it matter that two tabs which save at the same moment lose one change, without a warning?** That's so
    even in different games. With 1.5 million characters stored, presses 150 ms apart lost a change, and presses
    300 ms apart didn't. I needed a script for that. At a person's pace nothing was lost, even with 3.5 million.
