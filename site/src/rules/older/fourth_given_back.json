{"stet_version":4,"diary":{"grounds":{"marae":{"name":"Te Awaiti Marae","spaces":[{"id":1,"venue":0,"name":"Marae ātea","seats":0,"beds":0,"open_air":0,"has_kitchen":false},{"id":2,"venue":0,"name":"Wharenui","seats":150,"beds":70,"open_air":0,"has_kitchen":false},{"id":3,"venue":0,"name":"Wharekai","seats":120,"beds":0,"open_air":0,"has_kitchen":true},{"id":4,"venue":0,"name":"Classroom","seats":30,"beds":0,"open_air":0,"has_kitchen":false},{"id":5,"venue":0,"name":"Committee room","seats":14,"beds":0,"open_air":0,"has_kitchen":false},{"id":6,"venue":0,"name":"Playing field","seats":0,"beds":0,"open_air":200,"has_kitchen":false},{"id":9,"venue":7,"name":"Wharenui","seats":80,"beds":45,"open_air":0,"has_kitchen":false},{"id":10,"venue":7,"name":"Wharekai","seats":70,"beds":0,"open_air":0,"has_kitchen":true},{"id":11,"venue":8,"name":"Hall","seats":140,"beds":0,"open_air":0,"has_kitchen":true},{"id":12,"venue":8,"name":"Sports ground","seats":0,"beds":0,"open_air":250,"has_kitchen":false}],"neighbours":[{"id":7,"name":"Te Pae Marae","contact":"Aunty Kui","phone":"07 555 0120","closed":[]},{"id":8,"name":"Kōwhai School","contact":"Dean Harris","phone":"07 555 0188","closed":[]}],"tikanga":{"may_share":["hui","learning"],"may_go_to_neighbour":["hui","stay","learning","celebration","sport"],"may_change_date":["hui","stay","learning","unveiling","celebration","sport"],"furthest_move":8,"keeps_weekday":true,"preparation":4,"clearing":2}},"tangihanga":[{"id":13,"name":"Koro Wiremu","span":{"first":83517,"last":83529},"spaces":[1,2,3],"preparation":4,"clearing":2}],"next_id":14},"bookings":[{"id":1,"party":9,"gathering":{"title":"Owners' overnight stay","needs":{"kind":"stay","guests":32,"room":"beds","kitchen":true},"contact":"Mereana","phone":"021 555 0142","travel_days":2,"travel_from":"Sydney","note":""},"spot":{"venue":0,"spaces":[2,3],"span":{"first":83522,"last":83523}},"standing":"on","offered_funerals":[],"linked_at":83522,"beside":[],"beside_funerals":[],"was_barred":true,"lost_date":false,"declined":[],"was_offered":false,"needs_date":false,"went_ahead":false},{"id":2,"party":9,"gathering":{"title":"Land trust hui","needs":{"kind":"hui","guests":55,"room":"seats","kitchen":false},"contact":"Mereana","phone":"021 555 0142","travel_days":0,"travel_from":"","note":""},"spot":{"venue":0,"spaces":[2],"span":{"first":83524,"last":83525}},"standing":"on","offered_funerals":[],"linked_at":83524,"beside":[],"beside_funerals":[],"was_barred":true,"lost_date":false,"declined":[],"was_offered":false,"needs_date":false,"went_ahead":false},{"id":3,"party":3,"gathering":{"title":"Unveiling for Nanny Pare","needs":{"kind":"unveiling","guests":90,"room":"seats","kitchen":true},"contact":"Hōne","phone":"027 555 0117","travel_days":3,"travel_from":"Invercargill","note":"The headstone is already in place."},"spot":{"venue":0,"spaces":[2,3],"span":{"first":83528,"last":83529}},"standing":"on","offered_funerals":[],"linked_at":83528,"beside":[],"beside_funerals":[],"was_barred":true,"lost_date":false,"declined":[],"was_offered":false,"needs_date":false,"went_ahead":false},{"id":4,"party":4,"gathering":{"title":"Te reo class","needs":{"kind":"learning","guests":18,"room":"seats","kitchen":false},"contact":"Whaea Rina","phone":"022 555 0163","travel_days":0,"travel_from":"","note":""},"spot":{"venue":0,"spaces":[4],"span":{"first":83518,"last":83518}},"standing":"on","offered_funerals":[],"linked_at":83518,"beside":[],"beside_funerals":[],"was_barred":false,"lost_date":false,"declined":[],"was_offered":false,"needs_date":false,"went_ahead":false},{"id":5,"party":5,"gathering":{"title":"Kaumātua health hui","needs":{"kind":"hui","guests":12,"room":"seats","kitchen":false},"contact":"Ana","phone":"021 555 0109","travel_days":0,"travel_from":"","note":""},"spot":{"venue":0,"spaces":[3],"span":{"first":83520,"last":83521}},"standing":"on","offered_funerals":[],"linked_at":83520,"beside":[],"beside_funerals":[],"was_barred":true,"lost_date":false,"declined":[],"was_offered":false,"needs_date":false,"went_ahead":false},{"id":6,"party":6,"gathering":{"title":"Kī-o-rahi tournament","needs":{"kind":"sport","guests":80,"room":"open_air","kitchen":false},"contact":"Tama","phone":"027 555 0175","travel_days":0,"travel_from":"","note":""},"spot":{"venue":8,"spaces":[12],"span":{"first":83525,"last":83525}},"standing":"on","offered_funerals":[],"linked_at":83524,"first_spot":{"venue":0,"spaces":[6],"span":{"first":83524,"last":83526}},"first_needs":{"kind":"sport","guests":80,"room":"open_air","kitchen":false},"beside":[],"beside_funerals":[],"was_barred":false,"lost_date":false,"declined":[],"was_offered":false,"needs_date":false,"went_ahead":false,"spot_yes":{"spot":{"venue":8,"spaces":[12],"span":{"first":83525,"last":83525}},"guests":80}},{"id":7,"party":7,"gathering":{"title":"Aroha's 21st","needs":{"kind":"celebration","guests":100,"room":"seats","kitchen":true},"contact":"Lena","phone":"021 555 0131","travel_days":1,"travel_from":"Auckland","note":""},"spot":{"venue":0,"spaces":[3],"span":{"first":83533,"last":83535}},"standing":"on","offered_funerals":[],"linked_at":83533,"beside":[],"beside_funerals":[],"was_barred":false,"lost_date":false,"declined":[],"was_offered":false,"needs_date":false,"went_ahead":false},{"id":8,"party":8,"gathering":{"title":"Weaving wānanga","needs":{"kind":"learning","guests":25,"room":"seats","kitchen":false},"contact":"Kiri","phone":"022 555 0154","travel_days":0,"travel_from":"","note":""},"spot":{"venue":0,"spaces":[2,3],"span":{"first":83552,"last":83554}},"standing":"on","offered_funerals":[],"linked_at":83552,"beside":[],"beside_funerals":[],"was_barred":false,"lost_date":false,"declined":[],"was_offered":false,"needs_date":false,"went_ahead":false}],"next_id":10},"told":{"families":[[6,{"going_ahead":{"venue":8,"spaces":[12],"span":{"first":83525,"last":83525}}}],[1,"must_move"],[2,"must_move"],[4,"could_share"],[3,"must_move"],[5,"must_move"]],"funerals":[[6,[]],[1,[13]],[2,[13]],[4,[13]],[3,[13]],[5,[13]]],"new_contacts":[],"new_places":[],"warned":[],"reassured":[],"unconfirmed":[[6,[]],[1,[]],[2,[]],[4,[]],[3,[]],[5,[]]],"newly_confirmed":[],"neighbours":[{"booking":6,"title":"Kī-o-rahi tournament","guests":80,"spot":{"venue":8,"spaces":[12],"span":{"first":83525,"last":83525}},"is_firm":true}],"questions":[]},"made_calls":[{"who":"Tama","said":["Kī-o-rahi tournament: It's going ahead in Sports ground at Kōwhai School, Thu 4 Mar, afternoon."],"day":20878},{"who":"Dean Harris at Kōwhai School","said":["Confirm Sports ground for Kī-o-rahi tournament (80 guests), Thu 4 Mar, afternoon.","We no longer need Sports ground for Kī-o-rahi tournament (80 guests), Thu 4 Mar, morning.","We no longer need Sports ground for Kī-o-rahi tournament (80 guests), Thu 4 Mar, evening."],"day":20878},{"who":"Tama","said":["Kī-o-rahi tournament: Kōwhai School has confirmed. It's going ahead in Sports ground at Kōwhai School, Thu 4 Mar, morning to evening."],"day":20878},{"who":"Ana","said":["Kaumātua health hui: Wharekai is set aside for the tangihanga for Koro Wiremu. It can't go ahead as booked for Wed 3 Mar, morning and afternoon. Ask the guests not to set out until we've found another way."],"day":20878},{"who":"Hōne","said":["Unveiling for Nanny Pare: Wharenui and Wharekai are set aside for the tangihanga for Koro Wiremu. It can't go ahead as booked for Fri 5 Mar, morning and afternoon. Ask the guests not to set out until we've found another way."],"day":20878},{"who":"Whaea Rina","said":["Te reo class: Its spaces are free, but the tangihanga for Koro Wiremu will be on the grounds. Ask whether they'd still like to come on Tue 2 Mar, evening."],"day":20878},{"who":"Mereana","said":["Owners' overnight stay: Wharenui and Wharekai are set aside for the tangihanga for Koro Wiremu. It can't go ahead as booked for Wed 3 Mar, evening and overnight. Ask the guests not to set out until we've found another way.","Land trust hui: Wharenui is set aside for the tangihanga for Koro Wiremu. It can't go ahead as booked for Thu 4 Mar, morning and afternoon. Ask the guests not to set out until we've found another way."],"day":20878}],"tries":[],"is_example":false}
