{"details":{"shelfmark":"Example 1 4to","name":"Hvalnesbók","repository":"An invented collection","origin":"Iceland","date":"c. 1400","material":"Parchment, with two paper leaves","dimensions":"215 × 160 mm"},"numbering":"leaves","gatherings":[{"leaves":[{"status":"lost","number":"","marks":[],"note":"","explanations":[]},{"status":"original","number":"1","marks":[{"event":"begins_midway","name":"Gísla saga","side":"recto","missing":1,"words":""},{"event":"new_scribe","name":"Hand A","side":"recto","words":""}],"note":"","explanations":[]},{"status":"original","number":"2","marks":[],"note":"","explanations":[]},{"status":"original","number":"3","marks":[],"note":"","explanations":[]},{"status":"original","number":"4","marks":[],"note":"","explanations":[]},{"status":"original","number":"5","marks":[],"note":"","explanations":[]},{"status":"original","number":"6","marks":[],"note":"","explanations":[]},{"status":"original","number":"7","marks":[],"note":"","explanations":[]}],"folds":[{"first":0,"last":7},{"first":1,"last":6},{"first":2,"last":5},{"first":3,"last":4}]},{"leaves":[{"status":"original","number":"8","marks":[],"note":"","explanations":[]},{"status":"original","number":"9","marks":[],"note":"","explanations":[]},{"status":"original","number":"10","marks":[{"event":"breaks_off","name":"Gísla saga","side":"verso","missing":2,"words":""}],"note":"","explanations":[]},{"status":"lost","number":"","marks":[],"note":"","explanations":[]},{"status":"lost","number":"","marks":[],"note":"","explanations":[]},{"status":"original","number":"13","marks":[{"event":"resumes","name":"Gísla saga","side":"recto","words":""}],"note":"","explanations":[]},{"status":"original","number":"14","marks":[],"note":"","explanations":[]},{"status":"original","number":"15","marks":[],"note":"","explanations":[]}],"folds":[{"first":0,"last":7},{"first":1,"last":6},{"first":2,"last":5},{"first":3,"last":4}]},{"leaves":[{"status":"original","number":"16","marks":[],"note":"","explanations":[]},{"status":"original","number":"17","marks":[{"event":"ends","name":"Gísla saga","side":"verso","line":18,"words":"Lúkum vér hér Gísla sǫgu Súrssonar"},{"event":"begins","name":"Hrafnkels saga","side":"verso","line":19,"words":"Þat var á dǫgum Haralds konungs"}],"note":"","explanations":[]},{"status":"original","number":"18","marks":[],"note":"","explanations":[]},{"status":"original","number":"91","marks":[],"note":"","explanations":[{"finding":"stray 18 91","subject":"","text":"Seen."}]},{"status":"original","number":"20","marks":[],"note":"","explanations":[]},{"status":"original","number":"21","marks":[],"note":"","explanations":[]},{"status":"inserted","number":"","marks":[{"event":"begins","name":"Vísa","side":"recto","words":""},{"event":"ends","name":"Vísa","side":"verso","words":""},{"event":"new_scribe","name":"Hand C","side":"recto","words":""}],"note":"A paper slip, 17th century.","explanations":[]},{"status":"original","number":"22","marks":[{"event":"new_scribe","name":"Hand A","side":"recto","words":""}],"note":"","explanations":[]},{"status":"original","number":"23","marks":[],"note":"","explanations":[]}],"folds":[{"first":0,"last":8},{"first":1,"last":7},{"first":2,"last":5},{"first":3,"last":4}]},{"leaves":[{"status":"original","number":"24","marks":[],"note":"","explanations":[]},{"status":"original","number":"25","marks":[],"note":"","explanations":[]},{"status":"original","number":"26","marks":[],"note":"","explanations":[]},{"status":"original","number":"27","marks":[],"note":"","explanations":[]},{"status":"original","number":"28","marks":[],"note":"","explanations":[]},{"status":"original","number":"29","marks":[{"event":"breaks_off","name":"Hrafnkels saga","side":"verso","missing":3,"words":"","id":0}],"note":"","explanations":[]},{"status":"lost","number":"","marks":[],"note":"","explanations":[{"finding":"too_few_lost 1 3","subject":"Hrafnkels saga","text":"Seen.","gap":{"ids":[0,1],"intact":0}}]},{"status":"original","number":"30","marks":[{"event":"resumes","name":"Hrafnkels saga","side":"recto","words":"","id":1}],"note":"","explanations":[]}],"folds":[{"first":0,"last":7},{"first":1,"last":6},{"first":2,"last":5},{"first":3,"last":4}]},{"leaves":[{"status":"original","number":"31","marks":[],"note":"","explanations":[]},{"status":"lost","number":"","marks":[],"note":"","explanations":[]},{"status":"replacement","number":"","marks":[{"event":"new_scribe","name":"Hand C","side":"recto","words":""}],"note":"Paper, 17th century.","explanations":[]},{"status":"original","number":"32","marks":[{"event":"new_scribe","name":"Hand A","side":"recto","words":""}],"note":"","explanations":[]},{"status":"original","number":"33","marks":[{"event":"ends","name":"Hrafnkels saga","side":"verso","line":24,"words":""}],"note":"","explanations":[]},{"status":"original","number":"34","marks":[{"event":"begins","name":"Bandamanna saga","side":"recto","words":"Ófeigr hét maðr"},{"event":"new_scribe","name":"Hand B","side":"recto","words":""}],"note":"","explanations":[]},{"status":"original","number":"35","marks":[],"note":"","explanations":[]},{"status":"original","number":"36","marks":[],"note":"","explanations":[]},{"status":"original","number":"37","marks":[],"note":"","explanations":[]}],"folds":[{"first":0,"last":8},{"first":1,"last":7},{"first":3,"last":6},{"first":4,"last":5}]},{"leaves":[{"status":"original","number":"38","marks":[],"note":"","explanations":[]},{"status":"original","number":"39","marks":[],"note":"","explanations":[]},{"status":"original","number":"40","marks":[{"event":"breaks_off","name":"Bandamanna saga","side":"verso","missing":2,"words":"","id":2}],"note":"","explanations":[{"finding":"no_loss 0 2","subject":"Bandamanna saga","text":"Seen.","mark":{"event":"breaks_off","side":"verso","repeat":0},"gap":{"ids":[2,3],"intact":0}}]},{"status":"original","number":"43","marks":[{"event":"resumes","name":"Bandamanna saga","side":"recto","words":"","id":3}],"note":"","explanations":[{"finding":"skips 2 0 40 43","subject":"","text":"Seen."}]},{"status":"original","number":"44","marks":[],"note":"","explanations":[]},{"status":"original","number":"45","marks":[{"event":"ends","name":"Bandamanna saga","side":"verso","words":""}],"note":"","explanations":[]}],"folds":[{"first":0,"last":5},{"first":1,"last":4},{"first":2,"last":3}]},{"leaves":[{"status":"original","number":"46","marks":[{"event":"begins","name":"Auðunar þáttr","side":"recto","words":"Maðr hét Auðunn"}],"note":"","explanations":[]},{"status":"original","number":"47","marks":[],"note":"","explanations":[]},{"status":"lost","number":"","marks":[],"note":"","explanations":[{"finding":"runs_on 1 0","subject":"Auðunar þáttr","text":"Seen."}]},{"status":"original","number":"48","marks":[],"note":"","explanations":[]},{"status":"original","number":"49","marks":[],"note":"","explanations":[]},{"status":"original","number":"50","marks":[],"note":"","explanations":[]},{"status":"original","number":"51","marks":[{"event":"ends","name":"Auðunar þáttr","side":"recto","line":11,"words":""}],"note":"","explanations":[]},{"status":"cancelled","number":"","marks":[],"note":"","explanations":[]}],"folds":[{"first":0,"last":7},{"first":1,"last":6},{"first":2,"last":5},{"first":3,"last":4}]}]}
