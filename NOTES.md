# Notes

## Rules that must always hold
README.md's known limits have the cases that break one today.

1. Nothing moves from one building to another, whatever a record says.
2. Nothing moves from one apartment number to another. So -1 isn't 1, and a tenant's name is never
   dropped unasked if the building has another sort of that number.
3. A folder with two nearly equal matches stays put until someone chooses.
4. A building that already fits the outline is left completely untouched, except to undo a run that
   changed it.
5. No file is lost or overwritten, by `apply` or `undo`, even if the run is cut short.
6. `plan` and `undo --plan` change nothing, and the outline is only ever read.
7. With no new answers, `apply` leaves each file where `plan` said, or reports that it couldn't.
8. An answer is remembered, and used for the remaining buildings, until its run is undone.
9. No hint or score overrules the answer about a folder. A hold still stops its move. And if a tie is
   added to a Misc or a year's folder that its answer would move, the whole folder waits until the tie
   is answered.
10. Neither `apply` nor `undo` takes a file from a private folder to a more open place, even if it's cut
    short or run again. Nor does `undo` let into a returning folder anyone whom its access list shut out.
11. `apply` makes no change that it hasn't recorded, and only its owner may read the record.
12. If nothing has changed since and nothing is held, `undo` leaves exactly the files, folders and
    permissions that were there before the run, even if either was cut short. That includes a folder's
    owner whenever the user may set it.

## Other rules that a user would notice

### Buildings and moves
- Every visible folder directly in BUILDINGS is a building. One that can't all be read is skipped.
- A building fits when every section exists, and the building and each section that has subsections
  hold no other folders. Loose files and hidden folders don't count, and nor does anything inside a
  lowest-level section.
- Links are never followed. Links, hidden folders and files move with their folder, and are never
  sorted by themselves.
- A name that says more than the section's, as "Roof photos" does, is kept inside the section.
- Folders are taken out of a year's folder, or one such as "Misc", but not out of an unknown one. Loose
  files that this leaves behind are asked about afterward, so `plan` doesn't show that question.
- Nothing in a lowest-level section is asked about. A folder directly in one comes out only if it's
  plainly a section that the building lacks, and no answer about that building has yet moved anything
  into that section. What only a hint from another building put there can come out in a later run.
  A section that has subsections isn't taken out of a numbered folder, such as "01 Insurance".
- A waiting folder keeps its exact path when its parent is renamed, so the old parent stays too. A parent
  that only its contents decide is asked about, rather than split that way.
- In a merge, a file or a hidden folder whose name is taken gets a number, as in "lease (2).pdf".
- A move stops, and is reported, at a file or a link that has a needed folder's name. So it does at a
  rename that turns out to open a file, as after a failed move or on a disk that ignores case.
- If a move fails, those that would put something into its folder are reported and left out. If a new
  section can neither be given its permissions nor be removed, so are all the building's other moves.

### Answers and hints
- An answer decides for folders with the same name, give or take typos and numbers, under the same
  section. It doesn't if answers disagree, or if the folder's files are of another kind and don't
  suit the section. It's only evidence under another section, or if just one of the two names has a number.
- A year's folder, or one such as "Misc", follows no hint if it's more than 8 deep.
- A folder isn't asked about again where its answer put it, and nor is one that holds only such
  folders. If its name comes to score clearly for the answer's place, its line shows the scores.
- Folders whose answers would have them trade places are held.
- If the building has another sort of 3, no hint makes "Apt 3 Front" or "Apt 3 Loft" into Unit 3, so
  someone has to say so of each. Nor does a hint then file under Unit 3 a tenant's folder, a name with a
  word such as Front or NE, or "Apt 3 Loft lease" beside an "Apt 3 Loft". Nor does it take Apt 3 out of a
  folder such as Front, "Old Wing" or "First floor" if there's a 3 elsewhere.

### Numbers
- Every number in a folder's path may be an apartment's, and stays in the path wherever the folder
  goes: 2019/Bills becomes Financials/Invoices/2019, and 2001/Photos goes into the building's Photos
  even if there's a Unit 2001. The exceptions are a number in one of the outline's own names, such
  as "Section 8", and a numbered list of sections, such as "1 Bills", "2 Photos".
- A numbered list counts up from 1 with no gap, repeats no number or subject, and has a folder that
  can't be one apartment's. In it, "2 Photos" keeps its number if the building has an apartment 2.
- A section that's named by a number alone, such as 1099 or W-9, only takes a folder that has that
  number. So its synonyms do nothing, and no answer can send another folder there. Calling the
  section "Form 1099" lifts that.
- 4B, 4-b and "4 B" are one apartment, but 4 and 04 are two. An apartment's folder that's already in
  place keeps its spelling. "Apt 101-102" and "Apt A-2019" are each one apartment, like 2-101.
- The outline has no place for two apartments with one number, so "Unit 3 Front" doesn't fit until it's
  renamed, as to "Unit 3F".
- A dash belongs to a number if a digit follows it directly, and it has a space before it or starts
  the name. So "Apt -1" and Units/-3 go to Unit -1 and Unit -3, but "Apt-1", "Apt - 1" and
  "Apt #-1" are apartment 1. An en dash or a minus sign does the same. No dash makes a year or a date
  into an apartment.
- A number with no word such as "Apt" is taken for an apartment's where apartments are expected.
  Elsewhere it needs a letter or three digits, and its subfolders or another folder to confirm it. It's
  asked about if it may hold other apartments, as the first number does in Leases/1/Apt 101,
  Leases/1/101 Smith, Leases/1/A, Leases/101/05-2019 and Leases/101/Q1.
- Q1 to Q4, and FY with two or four digits, are dates in either case. "Apt Q1", Q5, 1Q and FY19Q1 aren't.
  If the outline names apartments by number alone, a date in an apartment's place is that apartment.
- Beside "Apt 4", 2002 is a year and not a second number, unless it's joined on, as in "Apt 4 & 2002",
  "Apt 1812, 1901" or "Apt 2-2001", or the apartment looks like a year too, as in "Apt 2001 lease 2019".
- A folder that may mean another building or a second apartment is held, with all that's in it, as
  "Building B", "Apt 4 & 5", "Apt 4 B (Smith)" and "Apt 4 (Smith & Li)" are. An answer that was saved
  about "Apt 5 LL" itself comes before its hold, but none lifts that on "Apt 5-LL".
- Nothing leaves an apartment's folder for a building-wide section unless someone says so. It then
  keeps the apartment's folder, without any tenant's name, as in Insurance/Apt 4.

### Tenants' names
- The name is in round brackets, after a dash or after a space, and runs to the end. A section's word
  rules it out even with a typo or as an abbreviation.
- The section that the folder has to hold may have a typo. Once its sections have moved out, what was
  left waiting in it is asked about as one folder.
- The building's own folder never counts as the section that holds the apartments, so "103 Lee" has no
  tenant's name there.
- "Apt PH (Smith)" is asked about, since PH is only read there if another sort of folder names it.
- If the other sort of its number is an entry in a numbered list, a tenant's folder moves in the run
  after that entry loses its number.
- An answer about its whole name comes first even if it only wins as evidence, and keeps the name if it
  puts the folder inside a section. A tenant's folder keeps no answer from a Misc that it's in, or from
  another folder with its number.

### Permissions
- A folder that's renamed, or replaced by a new section, keeps its permissions. One that's merged
  takes those of the folder that was already there. Of two that become one new section, the first
  in the plan gives it its permissions.
- Privacy is judged for each file, link and hidden folder, against every private folder above it. So
  a folder with none of those in it still moves. A file's own mode isn't looked at, and a section that's
  made from nothing counts as open.
- One run's moves can release a hold for the next, by making the folder's place private.
- A folder that's held in a private lowest-level section, as Insurance/Pics is with Insurance at 700,
  is only listed until the missing Photos is created. Later it goes along if its parent is merged
  somewhere as private.

### Undo
- A run that changed nothing and saved no answer doesn't count.
- A file is also `gone` if a visible folder is at its path, or the path now leads through a link.
- A file that one run moved twice has one line, and only its first place has to be free.
- A folder that someone has removed since the run returns too, if something has to go back into it.
- A returning folder that had no access lists inherits none. If one returns as the user's own, privacy
  is judged by that new owner.
- An empty folder whose old place has a file in it is reported as a failure, so the run stays
  unfinished until that file is moved.
- The run's answers are forgotten even if a file is held. One that was deleted by hand isn't counted.
- A record that was cut short is undone as far as it goes. A damaged one only stops `undo` once it gets
  back to that run, and never stops `apply`.
- `undo --plan` can't foresee a change that the disk will refuse. It assumes that only root may give
  a folder to another user.
