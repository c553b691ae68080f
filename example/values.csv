edition,title,country,format,$name,$price
garden-uk,garden,uk,print,Garden Monthly,£48
garden-uk-web,garden,uk,digital,Garden Monthly,£48
garden-ie,garden,ie,print,Garden Monthly,€55
garden-us,garden,us,print,Garden Monthly,$60
garden-us-web,garden,us,digital,Garden Monthly,$60
yachts-uk,yachts,uk,print,Yachts & Harbours,£48
yachts-us-web,yachts,us,digital,Yachts & Harbours,$60
