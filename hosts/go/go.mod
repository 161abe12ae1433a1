module livechat

go 1.22
