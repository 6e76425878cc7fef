{"id":"0664785665d7c001f76d56f5721bea92","status":"referred","product":"tabs","directions":"5 mg od","on_hand":30,"submitted":{"by":"boss","at":"2027-01-07T10:31:08.632Z"},"doubts":[{"reason":"ambiguous","detail":"'od' may mean 'once daily' or 'in the right eye'"}]}
{"id":"0664785665e37894d6f6a280a8d1b15a","status":"referred","product":"tabs","directions":"5 mg od","on_hand":0,"submitted":{"by":"boss","at":"2027-01-07T10:31:08.635Z"},"doubts":[{"reason":"ambiguous","detail":"'od' may mean 'once daily' or 'in the right eye'"}]}
{"id":"0664785665eb48850e6ea90badb85d95","status":"clarified","product":"tabs","directions":"5 mg od","on_hand":10,"submitted":{"by":"boss","at":"2027-01-07T10:31:08.637Z"},"doubts":[{"reason":"ambiguous","detail":"'od' may mean 'once daily' or 'in the right eye'"}],"review":{"by":"boss","at":"2027-01-07T10:31:08.639Z","directions":"5 mg daily for 2 days","on_hand":10},"supply":{"product_name":"Sample","strength":{"weight":"5 mg","per":1},"reading":"5 mg (1 tablet) once a day for 2 days","unit":"tablet","quantity":"2","from_on_hand":"2","dispensed":"0","waste":"0","days_covered":2,"packs":[],"openings":[],"schedule":[{"day":1,"total":"1","doses":[{"amount":"1"}]},{"day":2,"total":"1","doses":[{"amount":"1"}]}]}}
