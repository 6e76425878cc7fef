{"id":"0664679f5bd260da7a869564e0625a1e","status":"calculated","product":"pred","directions":"5 mg daily for 7 days","submitted":{"by":"boss","at":"2027-01-06T14:34:38.268Z"},"supply":{"product_name":"Prednisolone 1 mg","reading":"1 tablet once a day for 7 days","unit":"tablet","quantity":"7","dispensed":"28","waste":"21","days_covered":7,"packs":[{"name":"box of 28","holds":28,"count":1}],"openings":[{"pack":"box of 28","open_on_day":1,"used":"7"}],"schedule":[{"day":1,"total":"1","doses":[{"amount":"1"}]},{"day":2,"total":"1","doses":[{"amount":"1"}]},{"day":3,"total":"1","doses":[{"amount":"1"}]},{"day":4,"total":"1","doses":[{"amount":"1"}]},{"day":5,"total":"1","doses":[{"amount":"1"}]},{"day":6,"total":"1","doses":[{"amount":"1"}]},{"day":7,"total":"1","doses":[{"amount":"1"}]}]}}