# Reviews

## 2027-01-08, of acc966d

Tried on a real disk, as root, with example/outline.txt: names that resemble tenants', apartments'
and buildings', hints across buildings, links, access lists, names that aren't UTF-8, an outline that's
piped or kept in a building, and changes between a run and its `undo`. Also 300 buildings with 3,000
answers, a merge of 20,000 files and folders 400 deep, each of which took under 9 s. In 150 runs with
kills sent at random to `apply` and `undo`, the next `undo` always restored the buildings. About 38,000
drawn buildings, half with drawn answers, were checked for lost files and an exact `undo`, and the
other half also against their plans and a second run. Only bug 5 came of that. Not tried: other
users, and a disk that ignores case.

### Bugs, worst first
Each input is the files of one building. There are no answers, and every command reports success.

**1. An apartment with two letters is moved to another number.**
- Input: `Apt 5-LL/Lease/a.pdf` and `Units/Unit 5LL/Lease/b.pdf`. Run `apply`.
- Right: it goes to Unit 5LL, or waits. SPEC.md says that nothing moves from one apartment number to
  another, and README.md that two letters are asked about if there's another sort of that number.
- Seen: `move    Apt 5-LL -> Units/Unit 5`, unasked, and the LL is gone from the path. "Apt 5 LL"
  does the same. So does "Apt 12-PH", which becomes Unit 12 while "Apt 12-A" and "Apt 12-B" beside it
  become 12A and 12B. Even `Units/Unit 4-AB` is renamed `Units/Unit 4`.

**2. Several apartments' leases are filed under an apartment that doesn't exist.**
- Input: `Units/100 series/101 Lease/a.pdf`, `Units/100 series/102 Lease/a.pdf` and
  `Units/Unit 102/Photos/a.jpg`. Run `apply`.
- Right: "100 series" is asked about. NOTES.md says that of a bare number that may hold other
  apartments, and rule 2 keeps 102's lease out of Unit 100.
- Seen: `move    Units/100 series/102 Lease -> Units/Unit 100/Lease/102 Lease`, and the same for 101.
  Unit 102 gets an empty Lease, and the next `plan` calls the building in shape. A plain `Units/100`
  does the same.

**3. `undo` opens a private folder to its whole group, if it had an access list.**
- Input: `Finances/pay.xlsx` and `Finances/Bills/a.pdf`. Finances has the group staff, and is shared
  with just one colleague: `user::rwx user:1234:rwx group::--- mask::rwx other::---`, which is what
  `chmod 700` and `setfacl -m u:1234:rwx` give. Run `apply`, and then `undo`.
- Right: Finances returns with its list, or the files are held. NOTES.md's rules 9 and 11 promise no
  more open place, and exactly the old permissions. README.md does say that access lists aren't looked
  at for holds, but here the program itself removes one.
- Seen: `apply` gives Financials the list. `undo` removes Financials, and puts both files in a Finances
  that has mode 770 and no list. That lets all of staff in, and drops the colleague's entry, with no
  warning. A default access list on Finances is lost sooner, by `apply`, though NOTES.md says that a
  replaced folder keeps its permissions.

**4. A tenant's name lifts the hold on another building's folder.**
- Input: `Apt 17 Tower East (Smith)/Lease/a.pdf`, in Oak. Tower East is a building too. Run `apply`.
- Right: "it may be another building's", as the program says of "Apt 18 Tower East" and
  "Apt 19 (Smith) Tower East". NOTES.md says that a name that may mean a building is held.
- Seen: `move    Apt 17 Tower East (Smith) -> Units/Unit 17`. The lease now passes for that of Oak's
  apartment 17, and its path no longer says Tower East. "Apt 19 Bldg AA (Smith)" is planned alike.

**5. A second run moves what the first said would stay.** This one is rare and does little harm.
- Input: `Pics/Financials/Lease/a.pdf` and `Pics/Financials/Lease/Apt 101 lease/b.pdf`. Run `apply`
  twice.
- Right: the second run changes nothing, as README.md says. None of NOTES.md's exceptions applies.
- Seen: the first prints `leave   Pics/Financials/Lease`. The second moves Pics again, and takes a.pdf
  to `Photos/Financials/Lease`.

### For the owner to decide
Each of these was seen, may be deliberate, and could hurt a user.

Named in README.md or NOTES.md:
- **Two apartments are merged if an unlisted word tells them apart.** That goes well beyond Loft and
  Cottage: "Apt 3 Bsmt" with "Apt 3", "Apt 12 bis" with "Apt 12", "Apt 5 First Flr" with
  "Apt 5 Second Flr", and "Apt 7 (Maple House)" with "Apt 7 (Cedar House)". The leases end as lease.pdf
  and "lease (2).pdf". A hint does the same to Cottage/Apt 3. Should such a merge always be asked about?
- Any note passes for a tenant. "Apt 104 water damage/Photos" becomes that apartment's plain Photos,
  and "Units/750 sqft/Photos" makes a Unit 750.
- A move carries along what would be held elsewhere. `Leases/Apt 4/Apt 5` ends in
  `Units/Unit 4/Lease/Apt 5`, and `Finances/Bills/Building B` goes with Bills, with no line about either.
- An answer reaches other tenants, give or take typos. After "in Insurance" for an "Apt 1 (Martin)" that
  held one claim, another building's "Apt 7 (Marvin)" went into Insurance, with its Lease.
- A merge can open files with no hold. Policies, whose access list shuts out its group, was merged into
  an Insurance at 770. One at 711 was merged into one at 755, where anyone can list its files.
- If a building is renamed, `undo` lists its files as gone and exits with 0. Renaming it back then
  gives "Nothing to undo".
- Every visible folder is a building, so lost+found at the top of a drive gets all the sections.
- A relative link in a folder that moves deeper breaks, with no warning.

Not named there:
- reshape-answers.jsonl was created with mode 644, and has paths from inside private folders, such as
  "Oak/Repairs/Eviction of Smith" with Repairs at 700. The run's record has mode 600.
- A real word that's near a synonym is merged unasked, and loses its name. `Police/report.pdf` became
  `Insurance/report (2).pdf`. The plan sends Litter to Correspondence, and "Bill's stuff" to Invoices.
- An answer that's deleted from the file while `apply` waits at a question returns with the next answer.
- If OUTLINE is a link inside BUILDINGS to a file outside, it's refused, with advice to edit package.stet.
