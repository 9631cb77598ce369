Number,Title,Maker,Class,Conditions,Block,Fabrics
101,Barn Raising,Ruth Yoder,Bed Quilts,Hand quilted,Log cabin,Turkey red
102,Monday's Wash,Dot Kowalski,Bed Quilts,,Churn dash,Feedsack
103,Long Way Home,Tom Brandt,Bed Quilts,First-time maker,Flying geese,Autumn
104,Stars over Cedar Lake,Alma Whitfield,Bed Quilts,Hand quilted,Sawtooth star,Indigo
105,Aunt Nora's Chain,Peggy Doyle,Bed Quilts,,Irish chain,Forest
106,Tracks in the Snow,Inés Ortega,Bed Quilts,Original design,Bear's paw,Sea glass
107,Plum Preserves,Hattie Greene,Bed Quilts,,Diamonds,Plum
201,Midnight Carousel,Keiko Mori,Wall Quilts,Original design,Fan,Amish
202,County Road 9,Dot Kowalski,Wall Quilts,,Schoolhouse,Turkey red
203,First of May,Priya Raman,Wall Quilts,Hand quilted; First-time maker,Tulip,Garden
204,Low Tide,Ruth Yoder,Wall Quilts,Hand quilted,Orange peel,Sea glass
205,Crosswalk,Marcus Bell,Wall Quilts,First-time maker; Original design,Flying geese,Modern gray
206,Windfall,Peggy Doyle,Wall Quilts,,Pinwheel,Autumn
301,A Pocketful of Pines,Hattie Greene,Miniatures,Hand quilted,Pine tree,Forest
302,Thimble Stars,Ruth Yoder,Miniatures,Hand quilted,Sawtooth star,Amish
303,Penny Candy,June Okafor,Miniatures,First-time maker,Pinwheel,Feedsack
304,Doll's Cabin,Tom Brandt,Miniatures,First-time maker,Log cabin,Indigo
305,Marmalade,Inés Ortega,Miniatures,Original design,Orange peel,Autumn
