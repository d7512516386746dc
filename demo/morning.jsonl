{"type":"report","kiosk":"gikomba","taken_in":180000,"paid_out":30000}
{"type":"report","kiosk":"ngara","taken_in":42000,"paid_out":36000}
{"type":"report","kiosk":"kibera","taken_in":25000,"paid_out":21000}
{"type":"accept","trip":1,"kiosk":"gikomba"}
{"type":"accept","trip":1,"kiosk":"ngara"}
{"type":"picked_up","trip":1,"runner":"otieno"}
{"type":"delivered","trip":1,"runner":"otieno"}
