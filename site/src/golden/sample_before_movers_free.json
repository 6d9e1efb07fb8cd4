{"open":{"stet_version":2,"customer":"The Alvarez family (sample)","rooms":[{"id":1,"name":"Living room","kind":"living","floor":"ground","items":[{"id":1,"article":{"stock":"sofa"},"count":1,"staying":0,"fullness":"full","is_taken_apart":false},{"id":2,"article":{"stock":"armchair"},"count":2,"staying":0,"fullness":"full","is_taken_apart":false},{"id":3,"article":{"stock":"television"},"count":1,"staying":0,"fullness":"full","is_taken_apart":false},{"id":4,"article":{"stock":"bookcase"},"count":2,"staying":0,"fullness":"full","is_taken_apart":false},{"id":5,"article":{"stock":"floor_lamp"},"count":1,"staying":0,"fullness":"full","is_taken_apart":false},{"id":6,"article":{"stock":"upright_piano"},"count":1,"staying":0,"fullness":"full","is_taken_apart":false}],"retired_line_id":0},{"id":2,"name":"Kitchen","kind":"kitchen","floor":"ground","items":[{"id":1,"article":{"stock":"refrigerator"},"count":1,"staying":1,"fullness":"full","is_taken_apart":false},{"id":2,"article":{"stock":"dining_table"},"count":1,"staying":0,"fullness":"full","is_taken_apart":true},{"id":3,"article":{"stock":"chair"},"count":4,"staying":0,"fullness":"full","is_taken_apart":false},{"id":4,"article":{"stock":"dishes"},"count":2,"staying":0,"fullness":"full","is_taken_apart":false},{"id":5,"article":{"stock":"pots"},"count":1,"staying":0,"fullness":"full","is_taken_apart":false}],"retired_line_id":0},{"id":3,"name":"Bedroom","kind":"bedroom","floor":"second","items":[{"id":1,"article":{"stock":"queen_bed"},"count":1,"staying":0,"fullness":"full","is_taken_apart":true},{"id":2,"article":{"stock":"nightstand"},"count":2,"staying":0,"fullness":"full","is_taken_apart":false},{"id":3,"article":{"stock":"dresser"},"count":1,"staying":0,"fullness":"full","is_taken_apart":false},{"id":4,"article":{"stock":"closet"},"count":2,"staying":0,"fullness":"full","is_taken_apart":false}],"retired_line_id":0},{"id":4,"name":"Kids' room","kind":"kids","floor":"second","items":[{"id":1,"article":{"stock":"bunk_bed"},"count":1,"staying":0,"fullness":"full","is_taken_apart":true},{"id":2,"article":{"stock":"desk"},"count":1,"staying":0,"fullness":"full","is_taken_apart":false},{"id":3,"article":{"stock":"toys"},"count":1,"staying":0,"fullness":"full","is_taken_apart":false},{"id":4,"article":{"stock":"books"},"count":2,"staying":0,"fullness":"full","is_taken_apart":false}],"retired_line_id":0},{"id":5,"name":"Laundry","kind":"laundry","floor":"basement","items":[{"id":1,"article":{"stock":"washer"},"count":1,"staying":0,"fullness":"full","is_taken_apart":false},{"id":2,"article":{"stock":"dryer"},"count":1,"staying":0,"fullness":"full","is_taken_apart":false},{"id":3,"article":{"stock":"linens"},"count":1,"staying":0,"fullness":"full","is_taken_apart":false}],"retired_line_id":0},{"id":6,"name":"Storage","kind":"storage","floor":"basement","items":[{"id":1,"article":{"stock":"shelving"},"count":1,"staying":0,"fullness":"full","is_taken_apart":true},{"id":2,"article":{"stock":"bicycle"},"count":2,"staying":0,"fullness":"full","is_taken_apart":false},{"id":3,"article":{"stock":"tools"},"count":1,"staying":0,"fullness":"full","is_taken_apart":false}],"retired_line_id":0}],"origin":{"address":"18 Alder Street","flights":0,"has_elevator":false,"carry_feet":75},"destination":{"address":"240 Quarry Road","flights":1,"has_elevator":false,"carry_feet":25},"is_new_home_one_level":false,"drive_minutes":25,"crew_packs":"everything","timing":"beforehand","rates":{"company":"","mover_hourly":55,"packing_day":150,"large":{"cubic_feet":1600,"pounds":10000,"fee":250,"hourly":60},"small":{"cubic_feet":600,"pounds":3500,"fee":80,"hourly":35}},"preferred":{"truck":"large","movers":6},"retired_room_id":0},"filed":[],"rates":{"company":"","mover_hourly":55,"packing_day":150,"large":{"cubic_feet":1600,"pounds":10000,"fee":250,"hourly":60},"small":{"cubic_feet":600,"pounds":3500,"fee":80,"hourly":35}},"opening":1}
