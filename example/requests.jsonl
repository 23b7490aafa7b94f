{"id": "r1", "student": "ann", "drop": "pottery", "add": "calculus"}
{"id": "r2", "student": "cy", "add": "pottery"}
{"id": "r3", "student": "di", "add": "drama"}
{"id": "r4", "student": "bo", "drop": "drama", "add": "calculus"}
{"id": "r5", "student": "di", "add": "pottery"}
