From maria@corp.example Thu Jan  7 15:00:00 2027
Received: by mx.corp.example; Thu, 7 Jan 2027 15:00:00 +0000
From: Maria Diaz <maria@corp.example>
To: help@corp.example
Subject: Re: VPN account for Ann
Message-ID: <7@corp.example>
In-Reply-To: <3@corp.example>
References: <1@corp.example> <3@corp.example>

Wait, hold off.

