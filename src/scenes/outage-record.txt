pairs record, form 1
{"build":"1","number":1,"outcome":"failed","choices":{"phone":"a","lang":"en","size":"s"},"note":"no server","inquiries":[{"subject":1,"plan":"16687108","status":"open","may_move":true,"steps":["repeat",{"move":"phone"},{"move":"lang"},{"move":"size"},"repeat",{"vary":"phone"},{"vary":"lang"},{"vary":"size"},"recheck","recheck"]}]} 4b8dcbb1
{"build":"1","number":2,"outcome":"failed","choices":{"phone":"a","lang":"en","size":"s"},"note":"no server","probe_of":1,"inquiries":[{"subject":1,"plan":"16687108","status":"open","may_move":true,"steps":[{"move":"lang"},{"move":"size"},"repeat",{"vary":"phone"},{"vary":"lang"},{"vary":"size"},"recheck","recheck"]}]} e73e12cc
{"build":"1","number":3,"outcome":"failed","choices":{"phone":"a","lang":"ar","size":"s"},"note":"no server","probe_of":1,"inquiries":[{"subject":3,"plan":"16687108","status":"open","may_move":true,"steps":[{"move":"size"},"repeat",{"vary":"phone"},{"vary":"lang"},{"vary":"size"},"recheck","recheck"]}]} 7558bb0a
{"build":"1","number":4,"outcome":"failed","choices":{"phone":"a","lang":"ar","size":"l"},"note":"no server","probe_of":3,"inquiries":[{"subject":4,"plan":"16687108","status":"open","may_move":true,"steps":["repeat",{"vary":"phone"},{"vary":"lang"},{"vary":"size"},"recheck","recheck"]}]} 636662ab
{"build":"1","number":5,"outcome":"failed","choices":{"phone":"a","lang":"ar","size":"l"},"note":"no server","probe_of":4,"inquiries":[{"subject":4,"plan":"16687108","status":"open","may_move":true,"steps":[{"vary":"lang"},{"vary":"size"},"recheck","recheck"]}]} e715ff2d
{"build":"1","number":6,"outcome":"failed","choices":{"phone":"a","lang":"en","size":"l"},"note":"no server","probe_of":4,"inquiries":[{"subject":4,"plan":"16687108","status":"fruitless","may_move":true,"steps":[]}]} 0db38387
{"build":"1","number":7,"outcome":"failed","choices":{"phone":"a","lang":"en","size":"s"},"note":"no server","left_failing":[["phone","lang"],["phone","size"],["lang","size"]]} 53be47c7
{"build":"1","number":8,"outcome":"passed","choices":{"phone":"a","lang":"ar","size":"l"},"inquiries":[{"subject":1,"plan":"16687108","status":"fruitless","may_move":false,"steps":[]}]} a866bd0d
{"build":"1","number":9,"outcome":"passed","choices":{"phone":"a","lang":"ar","size":"s"},"inquiries":[{"subject":1,"plan":"16687108","status":"ended","may_move":false,"steps":[]}]} 6a731b22
{"build":"1","number":10,"outcome":"passed","choices":{"phone":"a","lang":"en","size":"l"}} 32874f72
