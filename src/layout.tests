expect on_one_line("\n Sơn  đỏ \r\n") == " Sơn  đỏ "
