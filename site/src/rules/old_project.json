{"name":"Test gear","design":{"items":[{"assembly":{"id":1,"name":"Assembly 1","is_mirrored":true,"items":[{"part":{"id":3,"name":"Part 3","number":"","quantity":1,"mass":5.000,"maturity":"estimated","at":{"x":0,"y":0,"z":0},"swings":false,"is_mirrored":false}},{"part":{"id":21,"name":"Part 21","number":"","quantity":1,"mass":8.000,"maturity":"weighed","at":{"x":0,"y":0,"z":0},"swings":false,"is_mirrored":false}}]}},{"assembly":{"id":100,"name":"Door","is_mirrored":true,"items":[{"part":{"id":104,"name":"Thin seal","number":"","quantity":1,"mass":3.000,"maturity":"estimated","at":{"x":0,"y":0,"z":0},"swings":false,"is_mirrored":false}}]}}],"changes":{"all":[]},"adopted":[{"id":20,"title":"Change 20","reason":"","replaces":[2],"adds":[{"assembly":1,"part":{"id":21,"name":"Part 21","number":"","quantity":1,"mass":7.000,"maturity":"estimated","at":{"x":0,"y":0,"z":0},"swings":false,"is_mirrored":false}}],"is_included":true},{"id":101,"title":"Sealed door","reason":"","replaces":[],"adds":[{"assembly":100,"part":{"id":102,"name":"Seal","number":"","quantity":1,"mass":4.000,"maturity":"estimated","at":{"x":0,"y":0,"z":0},"swings":false,"is_mirrored":false}}],"is_included":true},{"id":103,"title":"Thinner seal","reason":"","replaces":[102],"adds":[{"assembly":100,"part":{"id":104,"name":"Thin seal","number":"","quantity":1,"mass":3.000,"maturity":"estimated","at":{"x":0,"y":0,"z":0},"swings":false,"is_mirrored":false}}],"is_included":true}],"rates":{"estimated":0.0,"calculated":0.0,"weighed":0.0},"hinge":{"at":{"x":1000,"y":3000,"z":2000},"swing":"inboard","degrees":90},"target":1000.000},"issues":[{"number":1,"date":"2027-01-04","note":"","name":"Test gear","design":{"items":[{"assembly":{"id":1,"name":"Assembly 1","is_mirrored":true,"items":[{"part":{"id":2,"name":"Part 2","number":"","quantity":1,"mass":10.000,"maturity":"estimated","at":{"x":0,"y":0,"z":0},"swings":false,"is_mirrored":false}},{"part":{"id":3,"name":"Part 3","number":"","quantity":1,"mass":5.000,"maturity":"estimated","at":{"x":0,"y":0,"z":0},"swings":false,"is_mirrored":false}}]}}],"changes":{"all":[{"id":20,"title":"Change 20","reason":"","replaces":[2],"adds":[{"assembly":1,"part":{"id":21,"name":"Part 21","number":"","quantity":1,"mass":7.000,"maturity":"estimated","at":{"x":0,"y":0,"z":0},"swings":false,"is_mirrored":false}}],"is_included":false}]},"adopted":[],"rates":{"estimated":0.0,"calculated":0.0,"weighed":0.0},"hinge":{"at":{"x":1000,"y":3000,"z":2000},"swing":"inboard","degrees":90},"target":1000.000}},{"number":2,"date":"2027-01-04","note":"","name":"Test gear","design":{"items":[{"assembly":{"id":1,"name":"Assembly 1","is_mirrored":true,"items":[{"part":{"id":3,"name":"Part 3","number":"","quantity":1,"mass":5.000,"maturity":"estimated","at":{"x":0,"y":0,"z":0},"swings":false,"is_mirrored":false}},{"part":{"id":21,"name":"Part 21","number":"","quantity":1,"mass":8.000,"maturity":"weighed","at":{"x":0,"y":0,"z":0},"swings":false,"is_mirrored":false}}]}}],"changes":{"all":[]},"adopted":[{"id":20,"title":"Change 20","reason":"","replaces":[2],"adds":[{"assembly":1,"part":{"id":21,"name":"Part 21","number":"","quantity":1,"mass":7.000,"maturity":"estimated","at":{"x":0,"y":0,"z":0},"swings":false,"is_mirrored":false}}],"is_included":true}],"rates":{"estimated":0.0,"calculated":0.0,"weighed":0.0},"hinge":{"at":{"x":1000,"y":3000,"z":2000},"swing":"inboard","degrees":90},"target":1000.000}}],"next_id":105}
