{"type":"open","depot":"equity"}
{"type":"report","kiosk":"gikomba","taken_in":90000,"paid_out":72000}
{"type":"report","kiosk":"ngara","taken_in":50000,"paid_out":44000}
{"type":"report","kiosk":"kibera","taken_in":50000,"paid_out":48000}
{"type":"accept","trip":1,"kiosk":"equity"}
{"type":"accept","trip":1,"kiosk":"kibera"}
{"type":"accept","trip":2,"kiosk":"equity"}
{"type":"accept","trip":2,"kiosk":"ngara"}
{"type":"picked_up","trip":1,"runner":"otieno"}
{"type":"picked_up","trip":2,"runner":"wanjiru"}
{"type":"delivered","trip":1,"runner":"otieno"}
{"type":"delivered","trip":2,"runner":"wanjiru"}
