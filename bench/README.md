# Benchmarks
Build bench/main.stet with `stet build`, and give it a workload and a number of parts, as in `mail 100`. It prints how the call ended, and how long it took. These times are from one machine, and another took up to three times as long.

| Item | Workloads | Time |
|-|-|-|
| A film with 200 tracks, or a mail with 100 attachments | `film`, `mail` | Under a tenth of a second |
| A mail with 5,000 attachments | `mail` | About two seconds |
| 5,000 scans that each have a signature, need one index, need the scan before, or share thirty fonts | `signed`, `indexed`, `serial`, `fonts` | About half a second |
| 5,000 pictures with a table of six formats | `pictures` | Under a second |
| 6,000 files with a size limit for each of six kinds | `kinds` | Under a second |
| A program that's refused among 5,000 images with 13 conversions | `program` | Under a second |
| 3,000 videos with a merge listed for each | `subtitled` | Under a second |
| 100,000 scans of one size | `alike` | Under a second |
| 10 photos to pack into three zips | `photos` | About a second |

Some sizes use up the default work. `photos` does with 12 parts. `mail` does with 2,000 or 4,000, and is only offered a plan, though it finishes with 1,500 or 5,000.
