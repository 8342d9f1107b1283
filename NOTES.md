# Notes

## Rules that must always hold
1. Nothing moves from one building to another, whatever a record says.
2. Nothing moves from one apartment number to another, and -1 isn't 1.
3. A folder with two nearly equal matches stays put until someone chooses.
4. A building that already fits the outline is left completely untouched, except to undo a run that
   changed it.
5. No file is lost or overwritten, by `apply` or `undo`, even if the run is cut short.
6. Looking at the plan, by `plan` or `undo --plan`, changes nothing.
7. An answer is remembered, and used for the remaining buildings, until its run is undone.
8. With no new answers, `apply` leaves each file where `plan` said, or reports that it couldn't.
9. No file leaves a private folder for a more open place, even if the run is cut short or run again.
   That goes for `undo` too.
10. `apply` makes no change that it hasn't recorded, and only its owner may read the record.
11. If nothing has changed since and nothing is held, `undo` leaves exactly the files, folders and
    permissions that were there before the run, even if either was cut short. That includes each
    tenant's name that was dropped, and a folder's owner whenever the user may set it.
12. The outline is only ever read.
13. A tenant's name is never dropped unasked if the building has another sort of that number.
14. `undo` never lets into a returning folder anyone whom its access list shut out.
15. No hint or score overrules the answer about a folder. But if a tie is added to a Misc or a year's
    folder that its answer would move, the whole folder waits until the tie is answered.

## Other rules that a user would notice
- Every visible folder directly in BUILDINGS is a building. One that can't all be read is skipped.
- Links are never followed. Links, hidden folders and files move with their folder, and are never
  sorted by themselves. A relative link isn't rewritten, so it may break.
- In a merge, a file or a hidden folder whose name is taken gets a number, as in "lease (2).pdf".
  A file or a link that has a needed folder's name is reported, and that move stops there.
- If a move fails, those that would put something into its folder are reported and left out. If a new
  section can neither be given its permissions nor be removed, so are all the building's other moves.
- A folder that has the outline in it, at any depth, is held rather than moved.
- Folders whose answers would have them trade places are held.
- A folder that's renamed, or replaced by a new section, keeps its permissions. One that's merged
  takes those of the folder that was already there. Of two that become one new section, the first
  in the plan gives it its permissions. A new section that replaces a folder lacks its default list.
- Privacy is judged for each file, link and hidden folder, against every private folder above it. So
  a folder with none of those in it still moves, and one file that would be opened holds the whole
  folder. A file's own mode isn't looked at, and a section that's made from nothing counts as open.
- A folder that only its contents decide is asked about, rather than split around a held subfolder.
- A held folder moves in a later run if its place has become private, even by the last run's moves.
- A folder that's held in a private lowest-level section, as Insurance/Pics is with Insurance at 700,
  is only listed until the missing Photos is created. Later it goes along if its parent is merged
  somewhere as private.
- If a plan couldn't foresee that a rename would open a file, as after a failed move or on a disk
  that ignores case, `apply` reports it, and that move stops there.
- A building fits when every section exists, and the building and each section that has subsections
  hold no other folders. Loose files and hidden folders don't count, and nor does anything inside a
  lowest-level section.
- An undecided folder keeps its exact path when its parent is renamed, so the old parent stays too.
- An answer decides for folders with the same name, give or take typos and numbers, under the same
  section. It doesn't if answers disagree, or if the folder's files are of another kind and don't
  suit the section. Under another section, it's only evidence.
- A folder isn't asked about again where its answer put it, and nor is one that holds only such
  folders. If its name comes to score clearly for the answer's place, its line shows the scores.
- A hint never makes "Apt 3 Loft" into Unit 3 if the building has another sort of 3, nor then files
  under Unit 3 a name with a word such as Front or NE, or "Apt 3 Loft lease" beside an "Apt 3 Loft".
  Nor does it take Apt 3 out of a folder such as Front, "Old Wing" or "First floor" if there's a 3
  elsewhere. Any other word, such as Cottage, is taken for part of the subject.
- A name that says more than the section's, as "Roof photos" does, is kept inside the section.
- Every number in a folder's path may be an apartment's, and stays in the path wherever the folder
  goes: 2019/Bills becomes Financials/Invoices/2019, and 2001/Photos goes into the building's Photos
  even if there's a Unit 2001. The exceptions are a number in one of the outline's own names, such
  as "Section 8", and a numbered list of sections, such as "1 Bills", "2 Photos".
- A section that's named by a number alone, such as 1099 or W-9, only takes a folder that has that
  number. So its synonyms do nothing, and no answer can send another folder there. Calling the
  section "Form 1099" lifts that.
- Beside "Apt 4", 2002 is a year, unless it's joined on, as in "Apt 4 & 2002" or "Apt 1812, 1901".
  Beside an apartment that looks like a year too, there's no telling, so even "Apt 2001 lease 2019"
  is held. So is "Apt 2-2001".
- "Apt 3 Front" and "Apt 3 Rear" are one apartment only if someone says so of each. The outline has
  no place for them as two, so "Unit 3 Front" doesn't fit. Renaming them 3F and 3R gives them one.
- "Apt 101-102" and "Apt A-2019" are each one apartment, like 2-101, and get a unit of that name.
- A dash belongs to a number if a digit follows it directly, and it has a space before it or starts
  the name. So "Apt -1" and Units/-3 go to Unit -1 and Unit -3, but "Apt-1", "Apt - 1" and
  "Apt #-1" are apartment 1. An en dash or a minus sign does the same. A year or a date is still one
  after a dash.
- 4B, 4-b and "4 B" are one apartment, but 4 and 04 are two. An apartment's folder that's already in
  place keeps its spelling. A few names, such as Garden and Basement, count as numbers.
- A number with no word such as "Apt" is taken for an apartment's where apartments are expected.
  Elsewhere it needs a letter or three digits, and its subfolders or another folder to confirm it.
  A year, a date such as 05-2019, or a 1 to 12 right under a year never is, unless someone says so
  or the outline names apartments by number alone. Q1 to Q4, and FY with two or four digits, are
  dates too, in either case. "Apt Q1", Q5, 1Q and FY19Q1 aren't.
- An answer isn't even evidence between a name whose numbers are all years or dates and one that has
  another number. Between either and a name with no number, it is.
- A bare number that may hold other apartments, as the 1 in Leases/1/Apt 101, Leases/1/101 Smith or
  Leases/1/A does, is asked about. So are Leases/101/05-2019 and Leases/101/Q1.
- A numbered list counts up from 1 with no gap, repeats no number or subject, and has a folder that
  can't be one apartment's. In it, "2 Photos" keeps its number if the building has an apartment 2.
  If the folder that spoiled a list moves away, the next run finds the list and sorts it.
- Nothing leaves an apartment's folder for a building-wide section unless someone says so, and then
  it keeps the apartment's folder, as in Insurance/Apt 4.
- A folder such as "Building B" or "Apt 4 & 5" is held, with all that's in it.
- Folders are taken out of a year's folder, or one such as "Misc", but not out of an unknown one.
  Such a folder follows no hint if it's more than 8 deep.
- Nothing in a lowest-level section is asked about. A folder directly in one comes out only if it's
  plainly a section that the building lacks, and no answer about that building has yet moved anything
  into that section. What only a hint from another building put there can come out in a later run.
  A section that has subsections isn't taken out of a numbered folder, such as "01 Insurance".
- Loose files that the moves leave in a folder such as "Misc" are asked about afterward, so `plan`
  doesn't show that question.
- On a disk with no journal, a power cut can leave a file under both its old and its new name.

### Tenants' names
- A folder such as "Apt 101 (Smith)" is scored, moved and sorted as "Apt 101" would be. What an
  answer takes out of it goes to Insurance/Apt 101.
- The name follows the number, in round brackets, after a dash or after a space, and runs to the end.
  It has no digit, and no word of any section or synonym, give or take typos and abbreviations.
- The folder must directly hold one that's named for an apartment's section, give or take typos. So
  once those have moved out, what was left waiting in it is asked about as one folder.
- A number with no word such as "Apt" needs three digits, mustn't be a date, and must be directly in a
  folder that stands for the section that holds the apartments. The building's own folder isn't one.
- A name that may mean a second apartment or a building is held, as "Apt 5 (J. Smith)",
  "Apt 4 B (Smith)" and "Apt 4 (Smith & Li)" are.
- Beside another sort of its number, no hint files a tenant's folder under its apartment. If the other
  sort was an entry in a numbered list, the folder moves in the run after that entry loses its number.
- An answer that was saved about "Apt 5 LL" itself comes before its hold. None lifts that on "Apt 5-LL".
- "Apt PH (Smith)" is asked about, since PH is only read there if another sort of folder names it.
- Answers know the folder by its whole name, and come first, even one that only wins as evidence. One
  about "Apt 4" doesn't reach it, and one that puts it inside a section keeps the name. Nor does a
  tenant's folder keep an answer from a Misc that it's in, or from another folder with its number.

### Undo
- `undo` takes back the latest run that's left, or with `--building` that building's part of the
  latest run that still has one. A run that changed nothing and saved no answer doesn't count.
- A file is known by the path where the run left it. If nothing is there, or a visible folder is, or
  the path now leads through a link, it's gone. A file that was added since keeps its path.
- A file is held where it is if its old path is taken, if a file or a link stands where it needs a
  folder, or else if going back would open it to more people. What's held or failed is tried again
  by the next `undo`, which goes no further back.
- A file that one run moved twice has one line, and only its first place has to be free.
- Folders that the run renamed or removed return with the mode, owner, group and lists that they had
  then. So does a folder that someone has removed since, if something has to go back into it. One that
  had no lists inherits none. No existing folder's permissions change. Folders that the run made go, if
  they're empty.
- If the user may not give a returning folder its owner, it returns as the user's own, with its old
  mode and group, and that isn't a failure. Privacy is judged by its new owner. If the user may not
  give it its group, that's a failure, and its files wait.
- An empty folder whose old place has a file in it is reported as a failure, so the run stays
  unfinished until that file is moved.
- If a building was renamed or removed since, all its files are listed as gone and its part is
  finished, so renaming it back afterward is too late.
- The run's answers about the buildings being undone are forgotten, even if a file is held. One that
  was already deleted by hand isn't counted.
- A record that was cut short is undone as far as it goes. A damaged one stops `undo` once it gets
  back to that run, and never stops `apply`.
- If a power cut left a file under both its names, `undo` may hold it until one is removed.
- `undo --plan` can't foresee a change that the disk will refuse. It assumes that only root may give
  a folder to another user.
