# Where each rule is tested
- **tests/** has the tests of the package's calls, as a user would make them. `stet test` runs them. hawkes.tests, in the folder above, has those of whole analyses.
- **A .tests file in src/** tests the private parts of the module that has its name.
- **test/** has scripts, which are programs that are built and run on thousands of records, or on very large ones. They take a minute or two, and only run with `stet test --scripts`, which looks for them in a folder of that name.

| Rules about | In tests/ | Scripts in test/ |
|-|-|-|
| The fitted rates, strengths and fade times | fit/ | analyze_\*.stet |
| The check, with a file for each thing that it judges | check/ | check_\*.stet |
| Parents, family trees and links | causes/ | analyze_large_record.stet |
| Cascade sizes, and when they're withheld | cascades/ | analyze_large_record.stet |
| The score | score.tests | |
| What a calendar means to every call | calendar.tests | analyze_calendars.stet |
| Events from before the period | earlier.tests | |
| Bad input | refusals/ | |
| Overflow and NaN | extremes.tests | |

helpers/ has what several files share. Its plain.tests and plain_calendar.tests are slow versions of the process, and simulation.stet makes events. Those share no calculation with src/, and have to stay that way, or one slip would change both.
