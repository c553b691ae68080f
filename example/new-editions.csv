edition,title,country,format
baking-uk,baking,uk,print
baking-ie-web,baking,ie,digital
