«Î9fÐ¶mÜµ*WÄ|‹çDái	¸¹ŸyÙj\ü\