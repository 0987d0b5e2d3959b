{"date":"2025-06-01","type":"link","set":"andromeda","team":"rubin","observations":["m31","m32"]}
{"date":"2025-06-01","type":"link","set":"dwarfs","team":"leavitt","observations":["m32","m110"]}
{"date":"2025-06-01","type":"link","set":"pulsars","team":"bell","observations":["crab","vela"]}
{"date":"2025-07-01","type":"delivery","observation":"m31"}
{"date":"2025-07-10","type":"delivery","observation":"m32"}
{"date":"2025-08-01","type":"failure","observation":"m110","cause":"guide_star"}
{"date":"2025-08-15","type":"request_repeat","set":"dwarfs","observation":"m110"}
{"date":"2026-03-01","type":"delivery","observation":"crab"}
{"date":"2026-03-05","type":"failure","observation":"crab","cause":"wrong_target"}
{"date":"2026-03-09","type":"request_repeat","set":"pulsars","observation":"crab"}
{"date":"2026-05-01","type":"link","set":"comets","team":"herschel","observations":["encke"],"program":"small"}
{"date":"2026-05-01","type":"link","set":"deep","team":"zwicky","observations":["north","south"],"program":"survey"}
{"date":"2026-06-15","type":"delivery","observation":"encke"}
{"date":"2026-09-01","type":"delivery","observation":"north"}
{"date":"2026-11-01","type":"extend_access","set":"comets","days":60}
{"date":"2026-11-20","type":"failure","observation":"vela","cause":"safe_mode"}
{"date":"2026-12-01","type":"waive_access","set":"pulsars"}
