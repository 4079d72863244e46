ride east-1 30601252 0 2 2
ride floor7-1 30604049 7 0 1
ride east-2 30604280 0 14 2
ride west-1 30605088 0 2 1
ride east-3 30607690 0 14 1
ride east-4 30610319 0 4 1
ride west-2 30610526 0 7 1
ride west-3 30611732 0 15 1
ride west-4 30615574 0 19 1
ride east-5 30619757 0 3 1
ride floor14-1 30621096 14 0 1
ride west-5 30625724 0 11 1
ride west-6 30628499 0 3 1
ride west-7 30628699 0 19 1
ride west-8 30632233 0 15 1
ride east-6 30632427 0 5 1
ride west-9 30634622 0 13 2
ride west-10 30641005 0 14 1
ride east-7 30641844 0 5 1 1
ride east-8 30647534 0 10 1
ride east-9 30650545 0 5 1
ride west-11 30660254 0 18 1
ride east-10 30662355 0 7 5
ride east-11 30662727 0 4 1
ride east-12 30672246 0 3 1
ride west-12 30673176 0 12 1
ride west-13 30689101 0 16 1
ride east-13 30690443 0 6 1
ride west-14 30691879 0 1 3
ride east-14 30695691 0 12 1
ride east-15 30698186 0 8 2
ride west-15 30702495 0 17 1 1
ride east-16 30702585 0 9 1
ride floor12-1 30704481 12 0 3
ride west-16 30705277 0 7 1
ride west-17 30712655 0 16 2
ride floor7-2 30716112 7 0 1
ride west-18 30721092 0 13 1
ride east-17 30725220 0 5 1
ride west-19 30730475 0 20 1
ride east-18 30733020 0 1 1
ride east-19 30734840 0 7 1
ride west-20 30735720 0 9 2
ride west-21 30740029 0 19 2
ride east-20 30740477 0 17 2
ride east-21 30743478 0 5 1
ride west-22 30743888 0 17 2
ride east-22 30746517 0 9 2
ride west-23 30749156 0 3 1
ride west-24 30752137 0 9 1
ride west-25 30754405 0 17 3
ride east-23 30755129 0 14 1
ride west-26 30758687 0 7 2
ride east-24 30759223 0 12 1
ride west-27 30761240 0 4 2
ride west-28 30764766 0 14 1
ride west-29 30765993 0 1 1
ride west-30 30766051 0 20 1
ride east-25 30779507 0 4 1
ride west-31 30784337 0 5 2
ride west-32 30793677 0 18 1
ride east-26 30793866 0 14 1 1
ride east-27 30794162 0 20 1
ride west-33 30796097 0 18 3
ride east-28 30796539 0 8 3
ride floor10-1 30797178 10 0 1
ride west-34 30799066 0 9 2
ride east-29 30799186 0 17 1
ride west-35 30801081 0 14 1
ride east-30 30812335 0 7 1
ride west-36 30816260 0 13 5
ride west-37 30816305 0 9 1
ride east-31 30822194 0 10 1
ride west-38 30822849 0 1 1
ride west-39 30836269 0 2 1
ride east-32 30837576 0 9 1
ride west-40 30837880 0 5 1
ride east-33 30839019 0 3 1
ride west-41 30845779 0 11 1
ride west-42 30849077 0 17 1
ride east-34 30849557 0 17 2
ride east-35 30856703 0 8 1
ride east-36 30858134 0 15 1
ride west-43 30861786 0 1 2
ride east-37 30864023 0 17 1
ride east-38 30869324 0 8 1
ride west-44 30871297 0 3 2
ride east-39 30871450 0 7 1
ride east-40 30874823 0 20 1
ride west-45 30875824 0 7 1
ride east-41 30877823 0 4 1
ride west-46 30879872 0 3 5
ride floor3-1 30887819 3 0 1
ride floor5-1 30890194 5 18 1
ride west-47 30891648 0 16 1 1
ride east-42 30893813 0 10 1
ride west-48 30894225 0 11 2
ride west-49 30902574 0 10 1
ride west-50 30924075 0 12 2
ride east-43 30925129 0 10 1
ride west-51 30927418 0 12 2
ride floor18-1 30930607 18 0 1
ride east-44 30930769 0 15 1
ride floor5-2 30930929 5 0 1
ride west-52 30931987 0 9 1
ride east-45 30934594 0 6 1
ride west-53 30939939 0 15 5
ride east-46 30940420 0 3 1
ride east-47 30941294 0 19 2
ride east-48 30942997 0 17 1
ride east-49 30943202 0 12 1
ride west-54 30948200 0 3 2
ride east-50 30951521 0 10 1
ride west-55 30956137 0 19 1
ride west-56 30964504 0 15 1
ride west-57 30965040 0 4 1
ride east-51 30965044 0 19 1
ride east-52 30965482 0 14 1
ride east-53 30974679 0 9 2 1
ride floor9-1 30977146 9 12 1
ride east-54 30979209 0 8 3
ride west-58 30980384 0 16 1
ride east-55 30982151 0 16 1
ride west-59 30983590 0 1 1
ride floor10-2 30984325 10 7 1
ride west-60 30988898 0 20 1
ride floor2-1 30991021 2 0 3
ride east-56 30992620 0 20 1
ride east-57 30993271 0 11 5
ride west-61 30994548 0 17 1
ride west-62 30996070 0 11 1 1
ride east-58 30997120 0 4 1
ride east-59 30998301 0 3 1
ride west-63 31000796 0 11 1
ride east-60 31003992 0 13 1
ride east-61 31009196 0 7 2
ride floor20-1 31010213 20 2 1
ride east-62 31011430 0 1 1
ride floor13-1 31013493 13 9 2
ride west-64 31013948 0 1 2
ride west-65 31016938 0 11 1
ride east-63 31017201 0 6 1
ride west-66 31019303 0 6 2
ride west-67 31020287 0 4 1
ride west-68 31022182 0 14 1
ride west-69 31026592 0 4 1
ride west-70 31028085 0 7 1
ride east-64 31028617 0 19 1
ride east-65 31044252 0 8 1
ride west-71 31044597 0 8 2
ride east-66 31045709 0 7 3
ride east-67 31052143 0 9 1
ride west-72 31055238 0 12 1
ride east-68 31056179 0 7 2
ride east-69 31057666 0 3 1
ride east-70 31059780 0 13 1
ride west-73 31060352 0 14 1
ride west-74 31060520 0 12 1
ride west-75 31078727 0 7 1
ride floor14-2 31078745 14 0 1
ride east-71 31081504 0 6 1
ride floor3-2 31084779 3 0 1
ride west-76 31089055 0 12 1
ride west-77 31089277 0 7 1
ride west-78 31101152 0 2 1
ride west-79 31104881 0 8 1
ride west-80 31106930 0 2 3
ride east-72 31108354 0 7 2
ride east-73 31111923 0 11 1
ride west-81 31117972 0 14 1
ride east-74 31121413 0 15 1
ride west-82 31123564 0 20 2
ride west-83 31125200 0 12 1
ride east-75 31127445 0 2 1
ride west-84 31132256 0 2 1
ride east-76 31132339 0 20 1
ride floor6-1 31134505 6 9 1
ride west-85 31139021 0 20 2
ride floor16-1 31139959 16 7 1
ride east-77 31140826 0 7 1
ride east-78 31141869 0 13 2
ride west-86 31146547 0 12 1
ride west-87 31153400 0 18 1
ride west-88 31154907 0 5 1
ride west-89 31155743 0 2 2
ride floor19-1 31159005 19 11 1
ride west-90 31159806 0 14 1
ride east-79 31160259 0 2 1
ride east-80 31161417 0 18 1
ride east-81 31161876 0 16 1
ride east-82 31162769 0 4 1
ride east-83 31167645 0 9 1
ride west-91 31174787 0 19 1
ride east-84 31176959 0 1 1 1
ride east-85 31177616 0 4 1
ride west-92 31178319 0 17 2
ride west-93 31179503 0 2 1 1
ride east-86 31185457 0 15 1
ride east-87 31186276 0 8 1
ride floor9-2 31194572 9 0 1
