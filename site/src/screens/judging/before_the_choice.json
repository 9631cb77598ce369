{"title":"","judge":"","is_sample":false,"schedule":{"classes":[[7,{"name":"Bed Quilts","places":3}],[8,{"name":"Wall Quilts","places":3}],[9,{"name":"Miniatures","places":3}]],"conditions":[[1,"Hand quilted"],[3,"First-time maker"],[5,"Original design"]],"specials":[[2,{"name":"Best Hand Quilting","conditions":[1]}],[4,{"name":"Best First Entry","conditions":[3]}],[6,{"name":"Best Original Design","conditions":[5]}]],"limit":2,"limit_counts_best_of_show":true,"last_id":9},"entries":[[1,{"number":1,"title":"Quilt 1","maker":"Ann","class":9,"conditions":[],"look":{"block":"log_cabin","fabrics":"turkey_red"},"verdict":"held","critique":{"marks":[],"comment":""}}],[2,{"number":2,"title":"Quilt 2","maker":"Bo","class":7,"conditions":[],"look":{"block":"pinwheel","fabrics":"amish"},"verdict":"held","critique":{"marks":[],"comment":""}}],[3,{"number":3,"title":"Quilt 3","maker":"Cy","class":8,"conditions":[],"look":{"block":"geese","fabrics":"garden"},"verdict":"held","critique":{"marks":[],"comment":""}}],[4,{"number":4,"title":"Quilt 4","maker":"Ann","class":7,"conditions":[],"look":{"block":"churn_dash","fabrics":"autumn"},"verdict":"held","critique":{"marks":[],"comment":""}}],[5,{"number":5,"title":"Quilt 5","maker":"Ann","class":8,"conditions":[],"look":{"block":"irish_chain","fabrics":"sea_glass"},"verdict":"held","critique":{"marks":[],"comment":""}}],[6,{"number":6,"title":"Quilt 6","maker":"Di","class":7,"conditions":[],"look":{"block":"orange_peel","fabrics":"feedsack"},"verdict":"held","critique":{"marks":[],"comment":""}}],[7,{"number":7,"title":"Quilt 7","maker":"Ed","class":9,"conditions":[],"look":{"block":"fan","fabrics":"plum"},"verdict":"held","critique":{"marks":[],"comment":""}}]],"winners":[[{"place":[7,1]},2],[{"place":[7,2]},4],[{"place":[7,3]},6],[{"place":[8,1]},3],[{"place":[8,2]},5],[{"place":[9,1]},7],["best_of_show",2]],"withheld":[],"comparisons":[{"contest":{"class":7},"winner":2,"loser":4},{"contest":{"class":7},"winner":2,"loser":6},{"contest":{"class":7},"winner":4,"loser":6},{"contest":{"class":8},"winner":3,"loser":5},{"contest":"best_of_show","winner":2,"loser":3},{"contest":"best_of_show","winner":2,"loser":7}]}
