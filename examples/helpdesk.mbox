From ann@corp.example Tue Dec  1 09:00:00 2026
Received: by mx.corp.example; Tue, 1 Dec 2026 09:00:00 +0000
From: Ann Lee <ann@corp.example>
To: help@corp.example
Cc: maria@corp.example
Subject: VPN account for Ann
Message-ID: <1@corp.example>

I'm working from home next month.

From bob@corp.example Tue Dec  1 10:00:00 2026
Received: by mx.corp.example; Tue, 1 Dec 2026 10:00:00 +0000
From: Bob Ray <bob@corp.example>
To: help@corp.example
Cc: maria@corp.example, cho@corp.example
Subject: Payroll account for Bob
Message-ID: <2@corp.example>

Could I have one?

From maria@corp.example Tue Dec  1 11:00:00 2026
Received: by mx.corp.example; Tue, 1 Dec 2026 11:00:00 +0000
From: Maria Diaz <maria@corp.example>
To: help@corp.example
Subject: Re: VPN account for Ann
Message-ID: <3@corp.example>
In-Reply-To: <1@corp.example>

Approved, thanks.

From cho@corp.example Tue Dec  1 12:00:00 2026
Received: by mx.corp.example; Tue, 1 Dec 2026 12:00:00 +0000
From: Cho Park <cho@corp.example>
To: help@corp.example
Subject: Re: Payroll account for Bob
Message-ID: <4@corp.example>
In-Reply-To: <2@corp.example>

Approved

From maria@corp.example Wed Dec  2 09:00:00 2026
Received: by mx.corp.example; Wed, 2 Dec 2026 09:00:00 +0000
From: Maria Diaz <maria@corp.example>
To: help@corp.example
Subject: Re: Payroll account for Bob
Message-ID: <5@corp.example>
In-Reply-To: <4@corp.example>
References: <2@corp.example> <4@corp.example>

Why does Bob need this?

On 1 Dec 2026, Cho Park wrote:
> Approved

From maria@corp.example Wed Dec  9 09:00:00 2026
Received: by mx.corp.example; Wed, 9 Dec 2026 09:00:00 +0000
From: Maria Diaz <maria@corp.example>
To: help@corp.example
Date: Wed, 2 Dec 2026 10:00:00 +0000
Subject: Re: Payroll account for Bob
Message-ID: <6@corp.example>
In-Reply-To: <2@corp.example>

Approved.

