A|0|ann|Morning, my laptop LT-4471 won't boot, just a black screen
B|12|bo|the printer on floor 3 keeps jamming
C|25|cy|VPN disconnects every five minutes, anyone know why?
A|31|dana|Ann, is the charging light on?
D|40|di|I'm locked out of Salesforce after resetting my password
C|48|raj|which VPN client are you on?
A|55|ann|no
E|62|ed|Outlook calendar invites show the wrong timezone
C|70|cy|AnyConnect I think
B|78|dana|is it jamming in the bottom tray?
F|85|flo|need a second monitor for a new starter on Monday
B|92|bo|yes that one
D|99|raj|I've unlocked your Salesforce account, give it another go
G|110|gus|my badge doesn't open the garage door
A|118|dana|LT-4471 is in the bad battery batch
A|126|dana|bring it down and we'll swap it
D|133|di|I'm in, thanks!
H|140|hana|Excel crashes whenever I open the budget spreadsheet
C|151|raj|AnyConnect is retired, install WireGuard from the portal
A|160|ann|where do you sit?
A|171|dana|ground floor, by the lifts
I|180|ivan|headset mic is silent in Zoom, asset 88213
E|192|raj|@ed did you travel recently?
J|200|jo|got a weird email about an invoice, is it phishing?
E|208|ed|yeah, Lisbon last week
J|215|dana|don't click anything Jo, forward it to security
F|230|raj|what size monitor do they need
J|238|jo|done
F|245|flo|27 inch if possible
H|256|dana|does the spreadsheet have macros?
E|266|raj|the timezone is stuck on Lisbon then, change it under Settings
H|274|hana|loads of them
G|283|gus|anyone? I'm stuck outside
G|295|dana|sorry Gus, calling facilities now
B|303|bo|and now it's smearing toner too
I|315|raj|#88213 needs a firmware update, pushing it now
C|324|cy|installed, seems stable so far
B|333|dana|I've booked an engineer for that printer
I|345|ivan|that did it
H|358|dana|try starting Excel in safe mode
F|366|raj|ordered, should arrive Friday
G|375|gus|they let me in, cheers
H|388|hana|same crash unfortunately
E|396|ed|sorted, thank you
H|410|dana|ok, I'll come over and have a look
F|422|flo|perfect
