As of 2027-01-09

Sets
set        team      completed   access ends  by
andromeda  rubin     2025-07-10  2026-07-10   period
dwarfs     leavitt   unfinished  2027-07-10   outer limit
pulsars    bell      unfinished  2026-12-01   waiver
comets     herschel  2026-06-15  2027-02-10   period
deep       zwicky    unfinished  2026-05-01   no period

Periods
set     program  days  of which extended
comets  small    240   60
deep    survey   0     0

Outstanding repeats
observation  attempt  cause       status                 owed to
m110         2        guide_star  open                   dwarfs
vela         2        safe_mode   request by 2027-02-18  pulsars

Datasets
observation  attempt  quality  delivered   release     readers
m31          1        good     2025-07-01  2026-07-10  everyone
m32          1        good     2025-07-10  2027-07-01  only rubin, leavitt
crab         1        failed   2026-03-01  2026-12-01  everyone
encke        1        good     2026-06-15  2027-02-10  only herschel
north        1        good     2026-09-01  2026-09-01  everyone

Declined events
date        event                        reason
2026-03-09  pulsars asks to repeat crab  the cause doesn't earn a repeat
