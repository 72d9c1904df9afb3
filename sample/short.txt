\lx fò
\ge chief
\pl bəfò
