edition,title,country,format
garden-uk,garden,uk,print
garden-uk-web,garden,uk,digital
garden-ie,garden,ie,print
garden-us,garden,us,print
garden-us-web,garden,us,digital
yachts-uk,yachts,uk,print
yachts-us-web,yachts,us,digital
