# Rules for a headset's display program. The first rule that matches a thread gives its priority.
role loader        command="*--asset-loader*"

protect render     name=Render*                -> nice -5
protect audio      name=*audio*

rule background    name=bg-*                   -> nice 10
rule busy-loading  role=loader cpu>=50         -> batch 5
rule default                                   -> nice 0
