{"id": 1, "type": "export"}
{"id": 2, "type": "thumbnail"}
{"id": 3, "type": "email"}
{"id": 4, "type": "thumbnail"}
{"id": 5, "type": "thumbnail"}
{"id": 6, "type": "thumbnail"}
{"id": 7, "type": "email"}
{"id": 8, "type": "export"}
{"id": 9, "type": "thumbnail"}
{"id": 10, "type": "fax"}
{"id": 11, "type": "video"}
{"id": 12, "type": "email"}
{"id": 13, "type": "video"}
