-- A database of the last build before operators could read schemes. North has routes 55 and 56, and
-- South has 71 and 72. Scheme 1 merged B into C and removed E, scheme 2 removed Q, and 3 is a draft.
-- The 71's trip 2 connected at Q with the 72's trips 3 and 4, and with the 56's trip 5. Those
-- connections, and trips 2 and 4, have since been deleted.
insert into account values
  (2, 'North', 'operator', null),
  (3, 'South', 'operator', null);
insert into route values
  (1, '55', 'Line 55', 2),
  (2, '71', 'Line 71', 3),
  (3, '72', 'Line 72', 3),
  (4, '56', 'Line 56', 2);
insert into stop values
  (1, 'A', 'A street', 385000, 6672000, 90, '{}'),
  (4, 'D', 'D street', 385300, 6672000, 90, '{}'),
  (6, 'F', 'F street', 385900, 6672000, 90, '{}'),
  (7, 'P', 'P street', 385000, 6674000, 90, '{}'),
  (9, 'R', 'R street', 385900, 6674000, 90, '{}'),
  (10, 'S', 'S street', 385900, 6674900, 90, '{}'),
  (3, 'C', 'C street', 385200, 6672000, 90, '{90}');
with added as (insert into pattern select n, n, 'outbound' from generate_series(1, 4) n)
  insert into pattern_call values
    (1, 0, 1), (1, 1, 3), (1, 2, 4), (1, 3, 6),
    (2, 0, 7), (2, 1, 9),
    (3, 0, 9), (3, 1, 10),
    (4, 0, 9), (4, 1, 10);
insert into trip values
  (3, 3, 'T', '{32400,32460}', '{32400,32460}'),
  (5, 4, 'T', '{33600,33660}', '{33600,33660}'),
  (1, 1, 'T', '{28800,28920,28980,29100}', '{28800,28920,28980,29100}');
insert into scheme values
  (1, 'Main street', '[{"into": 3, "kind": "merge", "stop_id": 2}, {"kind": "removal", "stop_id": 5}]', '{"is_allowed":true,"refusals":[],"changes":[{"kind":"merge","stop_id":2,"into":3,"refusals":[],"doubling_back":[],"stop_code":"B","stop_name":"B street"},{"kind":"removal","stop_id":5,"refusals":[],"doubling_back":[],"stop_code":"E","stop_name":"E street"}],"patterns":[{"id":1,"route_id":1,"direction":"outbound","before":[1,2,3,4,5,6],"after":[1,3,4,6]}],"trips":[{"id":1,"code":"T","pattern_id":1,"new_pattern_id":1,"before":[{"stop_id":2,"arrival":"08:01:00","departure":"08:01:00"},{"stop_id":3,"arrival":"08:02:00","departure":"08:02:00"},{"stop_id":4,"arrival":"08:03:00","departure":"08:03:00"},{"stop_id":5,"arrival":"08:04:00","departure":"08:04:00"}],"after":[{"stop_id":3,"arrival":"08:02:00","departure":"08:02:00"},{"stop_id":4,"arrival":"08:03:00","departure":"08:03:00"}]}],"moved_connections":[],"too_tight":[]}'),
  (2, 'Main street', '[{"kind": "removal", "stop_id": 8}]', '{"is_allowed":true,"refusals":[],"changes":[{"kind":"removal","stop_id":8,"refusals":[],"doubling_back":[],"stop_code":"Q","stop_name":"Q street"}],"patterns":[{"id":2,"route_id":2,"direction":"outbound","before":[7,8,9],"after":[7,9]}],"trips":[{"id":2,"code":"T","pattern_id":2,"new_pattern_id":2,"before":[{"stop_id":8,"arrival":"08:01:00","departure":"08:01:00"}],"after":[]}],"moved_connections":[{"before":{"id":1,"from":{"trip_id":2,"position":1,"stop_id":8,"point":{"easting":385100,"northing":6674000},"time":"08:01:00"},"to":{"trip_id":3,"position":0,"stop_id":9,"point":{"easting":385900,"northing":6674000},"time":"09:00:00"},"extra_walk_seconds":0,"walk_seconds":800,"gap_seconds":3540},"after":{"id":1,"from":{"trip_id":2,"position":1,"stop_id":9,"point":{"easting":385900,"northing":6674000},"time":"08:02:00"},"to":{"trip_id":3,"position":0,"stop_id":9,"point":{"easting":385900,"northing":6674000},"time":"09:00:00"},"extra_walk_seconds":0,"walk_seconds":0,"gap_seconds":3480}},{"before":{"id":2,"from":{"trip_id":2,"position":1,"stop_id":8,"point":{"easting":385100,"northing":6674000},"time":"08:01:00"},"to":{"trip_id":4,"position":0,"stop_id":9,"point":{"easting":385900,"northing":6674000},"time":"09:10:00"},"extra_walk_seconds":0,"walk_seconds":800,"gap_seconds":4140},"after":{"id":2,"from":{"trip_id":2,"position":1,"stop_id":9,"point":{"easting":385900,"northing":6674000},"time":"08:02:00"},"to":{"trip_id":4,"position":0,"stop_id":9,"point":{"easting":385900,"northing":6674000},"time":"09:10:00"},"extra_walk_seconds":0,"walk_seconds":0,"gap_seconds":4080}},{"before":{"id":3,"from":{"trip_id":2,"position":1,"stop_id":8,"point":{"easting":385100,"northing":6674000},"time":"08:01:00"},"to":{"trip_id":5,"position":0,"stop_id":9,"point":{"easting":385900,"northing":6674000},"time":"09:20:00"},"extra_walk_seconds":0,"walk_seconds":800,"gap_seconds":4740},"after":{"id":3,"from":{"trip_id":2,"position":1,"stop_id":9,"point":{"easting":385900,"northing":6674000},"time":"08:02:00"},"to":{"trip_id":5,"position":0,"stop_id":9,"point":{"easting":385900,"northing":6674000},"time":"09:20:00"},"extra_walk_seconds":0,"walk_seconds":0,"gap_seconds":4680}}],"too_tight":[]}'),
  (3, 'Main street', '[{"kind": "removal", "stop_id": 4}]', null);
select setval('account_id_seq', 3);
select setval('connection_id_seq', 3);
select setval('pattern_id_seq', 4);
select setval('route_id_seq', 4);
select setval('scheme_id_seq', 3);
select setval('stop_id_seq', 10);
