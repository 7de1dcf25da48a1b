# Where a test belongs
A test of one module goes beside it, as src/tools.tests does for src/tools.stet. The tests in this folder run the
whole program on a simulated machine, with the stand-ins and the shared steps in src/support. The scripts in
test/ run the built program, for what only real files and processes can show.

Put a test of the whole program in the first file that fits.

| If it's about | It goes in |
|-|-|
| `--copy` | pdf_copy |
| What an earlier release remembered | earlier_releases |
| Removing .settle or the PDF | removing_settle |
| A database, a style or a step's input that LaTeX writes | inputs_that_latex_writes |
| An index or a bibliography that LaTeX's pass makes in place of the usual tool | products_that_latex_makes |
| Steps: a single run, a watcher, or drawn histories | steps_once, steps_watched, steps_histories |
| A converter that notes what it has converted | converter_notes |
| A started program that reads a helper, or a helper with the time in it | programs_reading_helpers |
| A file that the thesis has stopped writing | leftovers |
| A file that's only written when it's missing | write_once_files |
| Anything else about a started program | started_programs |
| A source that LaTeX overwrites | overwritten_sources |
| `\includeonly` | includeonly |
| A save that's undone while a pass reads the file | undone_saves |
| A file of hers that's named by a roundabout path | path_spellings |
| Links in her folder | links |
| A file outside her folder | outside_files |
| A save at any moment of a run | races |
| Which references a report names | reports |
| A tool that fails | failures |
| Many ways of making a file, in one thesis | mixtures |
| Anything else that a watcher does | watching |
| Anything else that `--once` does, or the command line | src/main.tests |
