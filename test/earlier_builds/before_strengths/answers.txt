{"id":"066476081f00c0d85eb4612225fee516","status":"calculated","product":"pred","directions":"50 ug daily for 2 days","submitted":{"by":"ann","at":"2027-01-07T07:46:05.432Z"},"supply":{"product_name":"Prednisolone 1 mg","reading":"50 tablets once a day micrograms for 2 days","unit":"tablet","quantity":"100","dispensed":"112","waste":"12","days_covered":2,"packs":[{"name":"box of 28","holds":28,"count":4}],"openings":[{"pack":"box of 28","open_on_day":1,"used":"28"},{"pack":"box of 28","open_on_day":1,"used":"28"},{"pack":"box of 28","open_on_day":2,"used":"28"},{"pack":"box of 28","open_on_day":2,"used":"16"}],"schedule":[{"day":1,"total":"50","doses":[{"amount":"50"}]},{"day":2,"total":"50","doses":[{"amount":"50"}]}]}}
{"id":"066476081f4710e5f7de00aed61f613d","status":"clarified","product":"pred","directions":"2 mg daily for 2 days","submitted":{"by":"ann","at":"2027-01-07T07:46:05.450Z"},"doubts":[{"reason":"unknown_word","detail":"'mg' is a weight, and not the product's unit"}],"review":{"by":"ann","at":"2027-01-07T07:46:05.467Z","directions":"2 tablets daily for 2 days"},"supply":{"product_name":"Prednisolone 1 mg","reading":"2 tablets once a day for 2 days","unit":"tablet","quantity":"4","dispensed":"28","waste":"24","days_covered":2,"packs":[{"name":"box of 28","holds":28,"count":1}],"openings":[{"pack":"box of 28","open_on_day":1,"used":"4"}],"schedule":[{"day":1,"total":"2","doses":[{"amount":"2"}]},{"day":2,"total":"2","doses":[{"amount":"2"}]}]}}
{"id":"066476081fd3b0232ec9d28d3018be3d","status":"referred","product":"pred","directions":"3 mg daily for 2 days","submitted":{"by":"ann","at":"2027-01-07T07:46:05.486Z"},"doubts":[{"reason":"unknown_word","detail":"'mg' is a weight, and not the product's unit"}]}
