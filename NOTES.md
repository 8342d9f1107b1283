# Notes

## Open questions about the spec
- **What is an apartment number?** "101" or "2019" alone may or may not be one. So every number in
  a folder's path is treated as if it might be, and stays in the path wherever the folder goes.
- **When does a building fit?** When every section exists, and the building and each section that
  has subsections hold no other folders. Loose files and hidden folders don't count, and nor does
  anything inside a lowest-level section.
- **Does an undecided folder go along when its parent is renamed?** No. It keeps its exact path,
  so the old parent stays too, until someone chooses.

## Rules that must always hold
1. Nothing moves from one building to another.
2. Nothing moves from one apartment number to another.
3. A folder with two nearly equal matches stays put until someone chooses.
4. A building that already fits the outline is left completely untouched.
5. No file is lost or overwritten, even if the run is cut short.
6. Looking at the plan changes nothing.
7. An answer is remembered, and used for the remaining buildings.
